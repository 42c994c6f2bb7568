# standin
Estimates the effect of a change on one unit, by building a synthetic control from untouched units. It then repeats the analysis on placebos to judge the result.
