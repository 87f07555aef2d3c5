# price_bands

A Stet package that derives static price bands from a reference price that's adjusted for splits and
dividends.
