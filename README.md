# Software License Shortfalls

An HTTP service on Postgres that compares the licenses that a company bought with the software that its staff used.
