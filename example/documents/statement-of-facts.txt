This stands in for the signed statement of facts.
