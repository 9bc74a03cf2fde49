Ana vs Ben: 3-0
Ana vs Cy: 3-0
Ana vs Dee: 3-2
Ben vs Cy: 3-2
Cy vs Dee: 3-0
Dee vs Ben: 3-2
