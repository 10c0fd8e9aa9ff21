# Describe each line of a test, then save.
t "test cases": 1..10^4
repeat t as case {
  n "cities": 1..2*10^5
  a[n] "population": 0..10^18
  promise distinct a
  repeat n - 1 as road {
    u: 1..n, v: 1..n
  }
  promise tree u v on 1..n
}
promise sum(n) <= 2*10^5
