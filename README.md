# condense

Condenses a substation's log of contact changes into breaker operations.
