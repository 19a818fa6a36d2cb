owner,company,share
North Holdings,Acme Ltd,between a quarter and a half
South Holdings,Acme Ltd,33.3 percent
Dana Cole,Acme Ltd,20-30%
(others),Acme Ltd,none
Ann Lee,North Holdings,more than 50% but less than 75%
Bob Ray,North Holdings,30%
Ann Lee,South Holdings,a third
Cy Park,South Holdings,two thirds
