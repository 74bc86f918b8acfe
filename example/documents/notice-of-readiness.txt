This stands in for the signed notice of readiness.
