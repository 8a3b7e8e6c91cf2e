# switchpoints
Finds the exact values of a price or weight at which the best plan changes, and calls your optimizer only at well-chosen points.
