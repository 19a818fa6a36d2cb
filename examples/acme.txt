Who holds 25% or more of Acme Ltd?

Owner      Verdict     Holding
Ann Lee    definitely  over 29.4416% to 44.0421%
Dana Cole  possibly    20% to 30%
Cy Park    never       22.1666% to 22.2334%
Bob Ray    never       10.8117% to 14.2588%

Unlisted holders have 0% to under 9.5838%, which is too little to hide another such owner.
The verdicts count declared holdings only. A named owner could have some of this too.

What to request next
- Ask Acme Ltd for the exact share held by Dana Cole. That could settle Dana Cole.

Company         Holder          Declared                         Read as                Tightened to
Acme Ltd        Dana Cole       20-30%                           20% to 30%             20% to 30%
Acme Ltd        North Holdings  between a quarter and a half     25% to 50%             36.65% to 46.75%
Acme Ltd        South Holdings  33.3 percent                     33.25% to 33.35%       33.25% to 33.35%
Acme Ltd        (others)        none                             exactly 0%             exactly 0%
South Holdings  Ann Lee         a third                          33.3333% to 33.3334%   33.3333% to 33.3334%
South Holdings  Cy Park         two thirds                       66.6666% to 66.6667%   66.6666% to 66.6667%
North Holdings  Ann Lee         more than 50% but less than 75%  over 50% to under 75%  over 50% to 70.5%
North Holdings  Bob Ray         30%                              29.5% to 30.5%         29.5% to 30.5%
North Holdings  (others)        -                                -                      0% to under 20.5%
