symbol,close
ACME,148.30
BOLT,99.13
CALM,0.0412
DUNE,2.50
ECHO,0.35
FERN,
