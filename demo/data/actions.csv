symbol,action,new_shares,old_shares,amount
ACME,split,3,2,
ACME,dividend,,,0.85
CALM,split,1,25,
DUNE,split,3,1,
ECHO,dividend,,,0.40
