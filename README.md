# Considerate Laptop Restarts

An HTTP service that tells employees' laptops when to ask for, postpone or insist on a restart.
