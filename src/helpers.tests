// Short ways to write ranges in tests.
import ./fraction
import ./range { Bound, Range }

pub fn closed(percent: Int) -> Bound { Bound { value: fraction.of(percent, 100) } }

pub fn open(percent: Int) -> Bound { Bound { value: fraction.of(percent, 100), is_open: true } }

pub fn span(low: Bound, high: Bound) -> Range { Range { low, high } }

pub fn percents(low: Int, high: Int) -> Range { span(closed(low), closed(high)) }
