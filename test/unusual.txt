one command: ad3ca26c3fd35400
seven commands: 13167503db3c9c00
distance 0: bc84209932070659
distance 1: df6e3a3f2108aa84
distance 3: 066ca26798a5547d
crowded: 9ab4cd2097808d16
long entries: 34e6cf34f2780119
one long prefix: 62a89b8c3f024e15
many symbols: e370b07a8e86338f
few words: 98573511bc23be17
many words: 0c41467d2f2cfac9
counting uses: 97a6191dbbde9260
