# Group B
Ana vs Ben: 3-1
Ana vs Cy: 3-0
Ana vs Dee: 3-2
Ben vs Cy: 1-3
Dee vs Ben: 3-0
Eli vs Ana: 3-2
Eli withdrew
Cy withdrew
