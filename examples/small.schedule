format UQ0.32   # no integer bits, and 32 fraction bits
peak   3e-4
steps  10000

warmup              steps=500   from=0     to=3e-4
constant            steps=1500  value=3e-4
step-decay          steps=3000  from=3e-4  factor=2/3  every=1000
polynomial-decay    steps=4000  from=1e-4  to=1e-5     power=2
inverse-time-decay  steps=1000  from=1e-5  rate=1/100
