# reconciler

Keeps the declared number of each service's copies running across several hosts.
