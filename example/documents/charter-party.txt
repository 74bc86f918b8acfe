This stands in for the signed charter party.
