# Respondents, out of 2

theme         ana  ben  both  either
parking         1    1     1       1
parking/cost    1    0     0       1
shade           2    2     2       2

# Agreement, over 38 words

theme         both  ana only  ben only  left out  agreement  kappa
parking         13         0         1         0        92%   0.94
parking/cost     0         5         0         0         0%   0.00
shade            4         5         0        11        44%   0.51

# Quotations

## parking: 1 respondent

001.txt, line 1 (both readers, with different extents)
> Permits already cost too much, and the plan
> removes the only lot with trees.

## parking/cost: 1 respondent

001.txt, line 1 (ana only)
> Permits already cost too much,

## shade: 2 respondents

001.txt, line 2 (both readers, with different extents)
> the only lot with trees. Please keep the oaks.

002.txt, line 1 (both readers; unclosed mark)
> The bus stop on Elm [sic] is an oven in July.

# Disagreements

001.txt, line 1 (ana only: parking/cost)
> Permits already cost too much,

001.txt, line 1 (ben only: parking)
> and

001.txt, line 2 (ana only: shade)
> the only lot with trees.

# Unmarked passages

001.txt, line 4 (4 words)
> Thank you for asking.

002.txt, line 3 (5 words)
> When does the library reopen?
