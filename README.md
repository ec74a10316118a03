# Evidence Before Each Wave

`waves` simulates a release that goes out to servers in waves, and advances only on enough fresh
evidence from every kind of client.
