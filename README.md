# handovers

Joins radio cell logs into handover episodes, and says which went wrong and why.
