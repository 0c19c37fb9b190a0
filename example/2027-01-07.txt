THA 01570 61301 07072 55555 10900 61301 07072 04771=
