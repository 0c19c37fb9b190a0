LAO 01027 51201 07072 10995 33120 51201 07072 61688=
MMR 01027 41001 07072 12772 40770 41001 07072 50715=
THA 01570 61301 07073 1//// 55555 10412 61301 07073 24284=
KHM 01027 71401 07072 66666 20812 71401 07072 45451=
LAO 01027 51201 08073 20012 33?80 40254 51201 08073 13021=
THA 01570 61301 08073 10125 5#555 20020 61301 08073 26018=
VNM 01027 81501 08072 10064 40925 81501 08072 31162=
