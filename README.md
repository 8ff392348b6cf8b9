# Two Finish Line Sheets

A command that reconciles two volunteers' finishing orders for model yacht races, and shows which disagreements could change the day's prizes.
