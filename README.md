# Would the Winner Still Win

An HTTP service on Postgres that follows public contracts from bid to final payment, and reprices
the losing bids at the quantities that were actually built.
