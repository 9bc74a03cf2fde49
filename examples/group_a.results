# Group A
Ana vs Ben: 3-0
Ana vs Cy: 3-1
Ana vs Dee: 3-2
Ana vs Eli: 3-0
Ben vs Cy: 3-1 (11-6, 8-11, 11-7, 11-7)
Cy vs Dee: 3-1 (11-8, 5-11, 11-7, 11-8)
Dee vs Ben: 3-1 (11-7, 7-11, 11-6, 11-9)
Ben vs Eli: 3-1
Cy vs Eli: 3-0
Eli vs Dee: 1-0 (11-7, 5-3), Eli retired
