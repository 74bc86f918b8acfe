This stands in for the signed pumping log.
