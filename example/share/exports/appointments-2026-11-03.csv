name,passport no,invoice
Ann Example,P12345671,046454286
Bo Example,P76543219,130692544
Cy Example,P11111110,
Di Example,AB1234564,
