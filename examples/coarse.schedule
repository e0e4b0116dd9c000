format    fit8
peak      3e-4
steps     6
tolerance 1/100

step-decay  steps=6  from=3e-4  factor=1/10  every=2
