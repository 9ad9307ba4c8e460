p 1234 5671
p 7654 3219
p 1111 1110
p 1234 5671
