THA 01570 61301 08072 55555 20002 61301 08072 15873=
THA 01570 61301 08192 55555 11000 61301 08192 07111=
