1 | snow 0 18, 4 18, 4 14, 7 15; forest 12 12, 19 12, 24 9, 32 8, 34 4, 37 4; desert 38 5, 57 2, 67 2, 72 4 | 61 | 8 14 -30
2 | snow 0 21, 4 21, 4 17; desert 7 19, 9 17; forest 24 15; desert 46 7, 61 3, 68 3, 72 6 | 63 | 6 18 -60
3 | snow 0 21, 4 21, 4 17, 9 16; forest 10 13, 23 9; snow 25 6, 31 6, 34 7, 38 5; desert 42 5, 45 7, 63 3, 72 3 | 67 | 27 11 -30
4 | snow 0 16, 4 16, 4 13; desert 21 11, 27 11; forest 32 7, 42 7, 49 4, 57 4, 61 6, 72 5 | 53 | 33 8 -30
5 | snow 0 20, 4 20, 4 16; forest 11 14, 21 14; desert 26 15, 31 13, 36 12, 37 6, 39 4, 43 4, 45 5, 49 6, 52 4; snow 59 2, 68 2, 72 3 | 62 | 41 9 -15
6 | snow 0 20, 4 20, 4 17; desert 7 13, 10 13, 13 15; forest 17 13; snow 35 7, 54 3, 61 3, 67 8, 72 6 | 56 | 6 17 -15
7 | snow 0 16, 4 16, 4 14; forest 22 9, 29 8, 34 6, 43 3; desert 48 3, 56 3; forest 64 2, 72 2 | 67 | 34 7 0
8 | snow 0 21, 4 21, 4 18, 8 14; forest 9 10, 12 10, 14 12, 18 13; desert 22 9, 42 4, 49 4, 52 7, 58 10, 64 7, 72 7 | 46 | 9 17 -15
9 | snow 0 19, 4 19, 4 15, 8 12, 13 12, 14 13; desert 20 9; forest 29 8, 31 5, 37 5; desert 38 6, 44 6, 64 2, 72 2 | 68 | 7 17 15
10 | snow 0 19, 4 19, 4 16, 7 15; forest 8 9, 23 7, 28 7; snow 34 7, 37 5, 41 5; desert 44 7, 59 2, 72 2 | 63 | 7 18 60
11 | snow 0 20, 4 20, 4 18, 22 14; desert 24 15, 29 12; forest 38 9, 56 4, 61 4, 64 8, 72 7 | 58 | 12 17 0
12 | snow 0 20, 4 20, 4 17, 8 16, 9 11, 12 12; forest 16 9, 18 6, 20 6, 22 7, 24 5, 26 5, 28 7; desert 33 8, 36 6, 41 5, 42 1, 47 1; snow 49 2, 61 7, 72 3 | 44 | 20 13 90
13 | snow 0 19, 4 19, 4 17, 18 13; desert 21 10, 24 10, 26 11; forest 43 6; snow 60 2, 68 2, 72 5 | 64 | 13 16 -60
14 | snow 0 21, 4 21, 4 17, 7 13, 12 13, 14 15; forest 32 13, 35 10; desert 40 10, 41 11, 50 7; forest 56 6, 57 3, 66 3, 67 6, 72 4 | 60 | 9 15 -15
15 | snow 0 18, 4 18, 4 14, 17 10; forest 25 10; desert 47 5, 59 3, 67 3, 72 7 | 61 | 4 13 30
16 | snow 0 16, 4 16, 4 12; desert 11 9; forest 28 7, 45 4, 52 4; desert 53 10, 64 5, 72 5 | 47 | 10 11 90
17 | snow 0 21, 4 21, 4 17, 10 16, 11 11, 15 7; forest 18 7, 21 9, 22 5, 28 5; snow 31 7, 35 8, 40 6, 44 4, 46 4, 49 6; desert 63 2, 72 2 | 67 | 28 7 -30
18 | snow 0 17, 4 17, 4 14; desert 26 12, 30 11, 35 11; forest 45 11, 62 4, 72 4 | 64 | 51 9 -15
19 | snow 0 16, 4 16, 4 13; forest 13 10, 18 12; desert 22 8, 37 6; snow 59 2, 64 2, 72 6 | 61 | 13 11 -15
20 | snow 0 19, 4 19, 4 17; desert 8 14, 12 12, 18 12, 19 14; forest 22 13, 23 9, 26 10, 29 8, 30 5, 32 5, 33 6, 40 3, 45 3, 47 6, 52 4; snow 61 5, 68 4, 72 6 | 42 | 28 12 -15
21 | snow 0 17, 4 17, 4 13, 7 14; forest 10 12, 14 8, 20 8; desert 22 10, 29 8, 37 6; forest 59 4, 65 4, 72 6 | 61 | 5 15 -75
22 | snow 0 16, 4 16, 4 12, 6 10, 11 10, 12 11, 17 12, 22 9; forest 27 8, 37 8, 44 8; desert 50 7, 56 5, 61 4, 62 1, 72 1 | 66 | 6 12 -30
23 | snow 0 21, 4 21, 4 17, 26 14; desert 32 10; forest 44 5; desert 63 1, 72 1 | 67 | 16 15 0
24 | snow 0 18, 4 18, 4 16; forest 23 12, 24 9, 30 9; snow 32 11; desert 39 7, 45 4, 54 4, 58 5, 68 10, 72 8 | 48 | 17 14 15
25 | snow 0 18, 4 18, 4 15; desert 16 11, 28 7; forest 38 7, 44 6, 48 2, 53 2, 55 3, 57 5, 61 1, 72 1 | 65 | 53 5 -15
26 | snow 0 19, 4 19, 4 15, 13 15; forest 21 12; desert 41 8; snow 63 1, 72 1 | 66 | 5 15 -30
27 | snow 0 18, 4 18, 4 16; desert 8 16, 9 13, 14 13; forest 33 7, 53 3; snow 60 2, 68 2, 72 5 | 64 | 6 16 -30
28 | snow 0 17, 4 17, 4 15; forest 12 15, 20 13; desert 25 12, 26 8, 30 10, 34 7, 46 4, 52 4, 55 10; forest 60 10, 72 5 | 48 | 8 15 -15
29 | snow 0 17, 4 17, 4 13, 8 12, 9 8, 10 6, 12 6, 15 8, 24 8, 30 8; forest 33 10, 37 7, 41 8, 45 5; desert 48 6, 50 3, 54 2, 59 1, 66 1, 72 5 | 63 | 38 9 -30
30 | snow 0 20, 4 20, 4 16, 16 8, 17 5; desert 21 5, 24 7, 32 7; forest 41 3, 57 1; desert 65 1, 66 5, 72 2 | 60 | 11 13 30
31 | snow 0 17, 4 17, 4 15; forest 10 13, 13 9, 18 9, 20 11, 21 9, 27 9; snow 29 10, 36 10, 38 6, 40 6; desert 42 8, 61 2, 72 2 | 65 | 14 12 -30
32 | snow 0 16, 4 16, 4 13; desert 11 9, 20 8; forest 22 9, 26 6, 42 2, 48 2, 50 4, 60 4, 72 5 | 44 | 9 9 15
33 | snow 0 17, 4 17, 4 13, 7 14; forest 12 11; desert 20 11; snow 37 9, 56 3, 64 3, 68 7, 72 4 | 58 | 4 14 -15
34 | snow 0 19, 4 19, 4 16; desert 9 16, 28 12; forest 33 13, 36 9; snow 41 9, 61 2, 68 2, 72 3 | 63 | 5 16 -15
35 | snow 0 16, 4 16, 4 14, 12 13, 14 10, 17 10, 20 12; forest 24 9; desert 46 5, 54 2; forest 61 2, 66 5, 72 4 | 58 | 13 11 -15
36 | snow 0 18, 4 18, 4 15, 8 14; forest 9 11, 16 11, 24 11, 27 7, 33 7; desert 36 9, 50 4, 55 4, 60 8, 72 6 | 52 | 7 13 -75
37 | snow 0 17, 4 17, 4 15; desert 10 13, 22 8, 27 10, 32 7; forest 35 9, 39 7, 59 1; desert 65 1, 68 7, 72 4 | 61 | 20 9 -15
38 | snow 0 16, 4 16, 4 14, 7 10; forest 11 10, 12 12; snow 24 10; desert 41 7, 63 2, 72 2 | 67 | 3 14 0
39 | snow 0 17, 4 17, 4 14, 10 13; desert 15 12, 16 8, 24 7, 29 7; forest 38 5, 59 2, 66 2, 72 6 | 63 | 21 7 -30
40 | snow 0 19, 4 19, 4 16, 10 16, 11 10; forest 14 12, 16 8; desert 28 4, 33 5, 38 2, 46 2; snow 52 4, 59 6, 65 8, 72 3 | 42 | 7 16 -30
41 | snow 0 16, 4 16, 4 13; desert 9 14, 14 11, 20 8; forest 39 6, 58 3; snow 65 3, 67 8, 72 5 | 60 | 6 14 -45
42 | snow 0 18, 4 18, 4 14, 10 12, 14 14; forest 19 11, 27 10, 34 10; desert 42 10; forest 62 3, 72 3 | 65 | 5 16 -30
43 | snow 0 19, 4 19, 4 16, 5 13, 11 13, 14 15, 20 13, 25 13, 30 13; forest 31 9; desert 48 5, 52 6, 57 4, 64 4, 72 7 | 59 | 4 15 -15
44 | snow 0 21, 4 21, 4 17; desert 13 13, 14 9; forest 20 9, 23 10, 31 7, 39 3; desert 45 2, 51 2, 57 8, 72 3 | 48 | 43 3 -15
45 | snow 0 17, 4 17, 4 14, 6 15, 9 13, 28 9, 32 6, 37 6; forest 38 7; snow 48 7; desert 55 7, 61 6, 62 1, 72 1 | 66 | 29 9 15
46 | snow 0 20, 4 20, 4 16, 11 16, 17 16, 18 12, 20 8, 22 8; desert 24 10; forest 43 4, 48 6, 52 4, 61 2, 72 2 | 65 | 7 17 -30
47 | snow 0 21, 4 21, 4 17, 7 13, 9 13; forest 10 15; desert 19 11, 41 6, 57 1; snow 65 1, 72 5 | 59 | 5 20 -15
48 | snow 0 17, 4 17, 4 13; desert 11 13; forest 26 5; snow 48 1, 55 1, 59 2, 72 3 | 50 | 6 14 -30
49 | snow 0 21, 4 21, 4 17, 22 13; forest 25 12, 26 8, 30 6, 32 4, 36 4, 38 5, 47 5; desert 51 6, 56 4; forest 64 1, 72 1 | 66 | 28 9 -75
50 | snow 0 21, 4 21, 4 18, 9 18, 10 15; forest 19 11, 36 9; desert 41 9, 46 9, 58 3, 65 3, 68 7, 72 6 | 60 | 7 20 75
51 | snow 0 20, 4 20, 4 18, 9 17, 10 12; desert 17 12, 21 13, 25 10; forest 34 8, 42 6, 48 6, 49 3, 58 2; desert 65 2, 72 4 | 60 | 18 16 45
52 | snow 0 18, 4 18, 4 15; forest 7 14, 8 11; snow 18 11; desert 25 8, 31 7, 49 3, 56 3, 58 9, 72 4 | 53 | 7 12 -15
53 | snow 0 17, 4 17, 4 14, 5 11, 8 11, 9 13, 16 13; desert 19 11, 22 11, 24 12; forest 32 8, 37 5, 57 1, 64 1, 67 2, 72 2 | 59 | 5 16 -15
54 | snow 0 16, 4 16, 4 13, 13 10, 22 10; forest 28 10, 30 8, 33 8, 36 10; desert 42 10, 43 6, 59 2, 64 2; snow 65 5, 72 4 | 61 | 32 10 0
55 | snow 0 20, 4 20, 4 18, 8 17, 9 14, 17 13, 20 14; desert 25 12, 32 12, 39 12; forest 44 12, 46 8, 48 8, 50 10; snow 55 9, 56 3, 64 3, 72 4 | 59 | 10 17 15
56 | snow 0 17, 4 17, 4 13; forest 10 13, 11 9; desert 17 9, 25 8, 32 8; forest 49 4, 54 4, 57 5, 62 10, 72 5 | 51 | 7 15 60
57 | snow 0 16, 4 16, 4 13, 5 10, 11 10, 14 11, 21 11, 22 7, 27 7; forest 29 8, 31 6, 37 6; desert 38 8, 58 2, 66 2, 72 4 | 62 | 7 10 -45
58 | snow 0 21, 4 21, 4 18; desert 21 10, 24 7; forest 28 7, 31 8, 38 8; desert 40 10, 42 6, 52 6, 59 3, 66 3, 68 9, 72 6 | 61 | 15 15 -75
59 | snow 0 19, 4 19, 4 16, 5 14, 7 14, 10 15, 17 15, 33 13; forest 34 10, 37 10, 38 11; snow 44 11, 45 6, 46 2, 51 2; desert 53 4, 62 1, 68 1, 72 4 | 65 | 38 10 -15
60 | snow 0 18, 4 18, 4 14, 9 11, 23 8, 28 10, 32 6, 37 5; desert 38 1; forest 45 1, 47 3, 53 6, 60 5, 72 4 | 40 | 16 8 30
61 | snow 0 18, 4 18, 4 15, 13 15, 29 11; forest 46 9, 51 10; desert 56 6, 62 5; snow 63 1, 72 1 | 66 | 7 17 60
62 | snow 0 20, 4 20, 4 16; desert 20 9, 29 9, 32 6, 38 6; forest 41 7, 47 6; snow 55 6, 60 2, 72 2 | 64 | 50 7 -30
63 | snow 0 19, 4 19, 4 17, 6 15, 11 15; forest 12 16; desert 19 14; forest 38 10, 47 10, 62 2, 67 2, 72 6 | 64 | 4 18 -15
64 | snow 0 17, 4 17, 4 13, 8 9; forest 11 9, 12 10, 15 8, 21 8, 24 10; desert 29 6, 38 6, 41 5, 42 1, 47 1, 53 5, 62 2, 68 3, 72 5 | 44 | 6 12 -45
65 | snow 0 21, 4 21, 4 18; desert 19 16, 27 13, 36 13; forest 42 10; desert 55 2, 62 2, 65 3, 72 4 | 59 | 53 3 -30
66 | snow 0 21, 4 21, 4 17, 10 17; forest 11 14, 23 10, 24 8; snow 27 8, 28 9, 32 5; desert 37 5, 39 7, 60 3, 67 3, 68 9, 72 7 | 63 | 6 20 -15
67 | snow 0 18, 4 18, 4 14, 9 15; desert 12 11, 21 11, 24 12, 27 9; forest 40 4, 59 1, 64 1, 72 2 | 61 | 8 16 -15
68 | snow 0 19, 4 19, 4 16; forest 9 14, 14 14, 23 14, 27 10; desert 31 6, 36 6, 39 7, 47 3; snow 55 3, 59 5, 72 5 | 51 | 40 8 -15
69 | snow 0 21, 4 21, 4 18, 8 14, 12 14, 14 16; desert 18 15; forest 35 13, 54 8, 59 7; snow 60 2, 68 2, 72 4 | 62 | 4 21 -60
70 | snow 0 19, 4 19, 4 16, 9 15; forest 10 10, 18 10; desert 27 10, 31 7, 36 5, 42 5; forest 59 1, 72 1 | 63 | 16 14 0
71 | snow 0 17, 4 17, 4 13, 22 11, 26 9, 29 9; forest 31 10, 36 10, 40 9, 41 5, 44 7, 47 5, 50 3; desert 52 3, 55 4, 63 2, 72 2 | 65 | 7 13 -60
72 | snow 0 20, 4 20, 4 17, 9 18; desert 13 14; forest 32 8, 49 4, 56 4; desert 62 9, 72 6 | 51 | 5 17 -30
73 | snow 0 20, 4 20, 4 17, 9 16; forest 10 10, 11 8, 14 8, 17 9; snow 24 9, 30 9; desert 31 5, 33 6, 38 3, 56 1, 62 1, 67 4, 72 2 | 58 | 17 15 0
74 | snow 0 17, 4 17, 4 15, 14 15; desert 20 14, 21 10; forest 38 4, 45 4, 62 1, 72 1 | 66 | 5 16 -15
75 | snow 0 21, 4 21, 4 19, 7 16, 9 16; forest 10 18, 30 15; desert 50 7; snow 64 4, 72 4 | 66 | 7 19 -30
76 | snow 0 20, 4 20, 4 16; desert 11 15, 20 13, 23 14; forest 27 10; snow 47 4, 54 4, 59 5, 65 10, 72 6 | 51 | 32 13 -15
77 | snow 0 16, 4 16, 4 12; forest 12 12, 20 9; desert 28 9, 44 6; forest 56 2, 65 2, 72 6 | 59 | 6 13 -30
78 | snow 0 21, 4 21, 4 17; forest 8 18, 11 16; desert 31 10, 51 5, 55 1, 64 1, 68 5, 72 4 | 58 | 6 19 -30
79 | snow 0 16, 4 16, 4 13; desert 8 10, 12 10, 15 11, 18 9, 23 9; forest 24 10; desert 33 6, 38 5, 57 3, 66 3, 72 4 | 61 | 19 11 15
80 | snow 0 18, 4 18, 4 16; forest 11 12, 16 12, 25 10, 29 7; snow 33 4, 35 5, 38 3; desert 42 1, 50 1, 56 6, 68 2, 72 4 | 46 | 41 1 -15
81 | snow 0 21, 4 21, 4 19; desert 25 12; forest 41 8, 46 6, 62 3, 72 3 | 65 | 23 14 45
82 | snow 0 21, 4 21, 4 18, 18 12, 27 12, 33 12; forest 34 9, 42 6, 44 3, 50 3; desert 51 5, 60 1; snow 65 1, 72 3 | 62 | 11 16 0
83 | snow 0 16, 4 16, 4 13, 10 12, 20 12, 27 12; desert 33 11, 34 6; forest 42 6, 46 8; snow 51 6, 58 4, 64 2, 72 2 | 66 | 43 8 -15
84 | snow 0 17, 4 17, 4 14, 5 10, 11 10, 14 11; forest 19 13, 21 9; desert 34 3; forest 42 2, 50 2, 54 6, 64 7, 72 4 | 45 | 6 12 -60
85 | snow 0 18, 4 18, 4 15, 6 16, 9 13, 13 11; forest 18 13, 23 11, 33 11; desert 38 10, 43 9, 62 4, 72 4 | 65 | 8 14 -15
86 | snow 0 20, 4 20, 4 16, 7 18, 11 15, 18 13, 22 13; desert 23 10, 28 10, 37 10, 41 11; forest 46 9, 55 9; desert 61 8, 62 4, 67 4, 72 7 | 64 | 6 16 -45
87 | snow 0 17, 4 17, 4 15, 6 11, 11 11; forest 13 12, 17 11; snow 25 11, 32 8, 36 6; desert 42 6, 64 3, 72 3 | 67 | 7 14 -30
88 | snow 0 17, 4 17, 4 14, 13 11, 15 8; desert 19 8, 21 9, 25 9, 26 6, 29 8; forest 34 4, 42 4, 48 2, 56 2, 62 4, 72 4 | 52 | 40 8 -30
89 | snow 0 20, 4 20, 4 16, 5 13; forest 10 13, 13 15; desert 22 12, 26 10, 43 7, 53 7; snow 59 3, 66 3, 72 6 | 62 | 3 18 -15
90 | snow 0 20, 4 20, 4 18; desert 13 18, 29 15; forest 33 14; snow 51 7, 57 6, 58 2, 64 2, 68 8, 72 5 | 60 | 4 18 -15
91 | snow 0 21, 4 21, 4 17, 9 17, 10 15; forest 14 15, 17 16; desert 30 13, 42 8; forest 61 4, 72 4 | 65 | 7 17 -60
92 | snow 0 16, 4 16, 4 13, 7 9; forest 12 9, 15 11; desert 20 11, 26 9, 34 9, 40 8, 41 1, 48 1, 54 5, 62 6, 72 3 | 45 | 5 11 -15
93 | snow 0 19, 4 19, 4 16, 23 12; desert 29 12, 36 10; forest 45 6, 52 6, 58 4; desert 65 4, 68 10, 72 6 | 61 | 67 8 30
94 | snow 0 21, 4 21, 4 19; forest 20 16, 42 9; snow 48 9; desert 56 8, 62 7, 63 4, 68 4, 72 8 | 65 | 30 13 -15
95 | snow 0 18, 4 18, 4 14; desert 18 8, 26 7, 35 7; forest 38 5, 40 5, 41 6, 63 3, 72 3 | 65 | 8 14 15
96 | snow 0 19, 4 19, 4 17; forest 7 13, 10 13, 12 14, 20 13; desert 38 6, 45 2, 54 2, 58 6; snow 65 8, 72 6 | 49 | 7 17 -30
97 | snow 0 20, 4 20, 4 18; desert 7 17, 8 13, 18 13, 26 13, 30 9, 32 9; forest 34 10, 55 7, 60 6; snow 61 1, 72 1 | 64 | 35 10 -45
98 | snow 0 19, 4 19, 4 16, 9 16; forest 10 12; desert 31 10, 34 6, 38 6, 41 7; forest 57 4, 63 4, 72 7 | 59 | 5 17 -45
99 | snow 0 21, 4 21, 4 19, 10 18; forest 11 11, 14 8, 19 8, 20 10, 24 12, 28 10; desert 32 11, 37 8, 44 8, 59 3, 66 3, 68 9, 72 6 | 62 | 20 12 -15
100 | snow 0 19, 4 19, 4 17, 7 16, 8 10, 10 11, 12 7; desert 22 7, 25 8; forest 30 5, 49 1, 55 1; desert 60 5, 72 3 | 51 | 13 13 60
101 | snow 0 20, 4 20, 4 16, 8 18, 12 15, 15 12; forest 21 12, 22 14, 30 14, 36 10; snow 38 12, 42 8; desert 48 4, 62 2, 72 2 | 66 | 6 17 -15, 14 13 -15
102 | snow 0 18, 4 18, 4 14, 9 15; desert 13 13; forest 26 7, 30 3, 34 3, 35 4, 57 2, 62 2, 66 7, 72 5 | 59 | 5 15 -15, 33 4 -30
103 | snow 0 19, 4 19, 4 17; forest 19 14, 20 11, 22 11, 23 13, 36 10; desert 39 7, 41 7, 43 9, 48 10; snow 51 7, 55 7, 56 1, 63 1, 66 4, 72 5 | 59 | 34 11 15, 49 10 -15
104 | snow 0 16, 4 16, 4 14; desert 11 14, 16 12, 26 12, 32 12, 37 10; forest 43 10, 44 4; snow 52 4, 54 10, 61 5, 72 5 | 47 | 5 14 -45, 53 5 45
105 | snow 0 18, 4 18, 4 14, 7 16; forest 10 14, 14 15, 17 11; desert 21 13, 26 11, 28 12, 30 10; forest 52 6, 64 3, 72 3 | 68 | 7 17 -15, 18 12 -15
106 | snow 0 20, 4 20, 4 17, 9 18, 12 16; forest 22 16, 26 15, 27 9, 34 9; desert 39 8, 58 1, 66 1, 72 3 | 62 | 3 19 -15, 29 13 -15
107 | snow 0 20, 4 20, 4 16, 7 17, 9 13, 13 15, 18 13, 23 14, 25 12; desert 43 5, 46 7; forest 51 3; desert 60 2, 67 2, 72 6 | 64 | 6 19 -15, 36 9 -60
108 | snow 0 21, 4 21, 4 17; forest 12 17, 15 16, 16 11, 19 7, 21 7; snow 23 8, 27 9; desert 32 7, 39 7, 43 7, 44 1, 53 1, 56 5, 65 6, 72 3 | 47 | 8 20 60, 20 14 0
109 | snow 0 19, 4 19, 4 15; desert 8 16, 13 12, 23 12, 28 8; forest 32 7, 33 4, 40 4, 56 1, 65 1, 67 2, 72 3 | 60 | 4 15 90, 27 8 -45
110 | snow 0 19, 4 19, 4 17, 13 17, 31 12; forest 36 14, 40 11, 41 8; desert 44 8, 47 10, 53 9; snow 54 3, 56 4, 61 2, 72 2 | 65 | 7 17 -15, 27 12 0
111 | snow 0 17, 4 17, 4 15, 8 15; desert 9 12, 30 9; forest 39 9; snow 61 3, 68 3, 72 7 | 63 | 5 15 -45, 27 11 0
112 | snow 0 18, 4 18, 4 16; forest 9 16, 10 11, 14 9, 19 9, 22 10, 29 8; desert 34 6, 39 4; forest 45 4, 46 9, 53 7, 58 8, 72 8 | 41 | 7 16 -45, 17 13 -15
113 | snow 0 19, 4 19, 4 16; forest 7 13, 9 13, 11 14; desert 14 11, 17 11, 20 13, 33 9, 39 9, 48 9, 53 8, 58 8, 62 7, 63 3, 72 3 | 66 | 6 18 -15, 12 16 -30
114 | snow 0 20, 4 20, 4 17, 10 17; desert 11 11, 26 8, 30 6, 33 6; forest 36 7; desert 58 2, 68 2, 72 3 | 62 | 7 17 -45, 18 11 -30
115 | snow 0 21, 4 21, 4 18, 14 18, 20 17; forest 21 10; snow 35 4, 43 3; desert 52 3, 59 2, 67 2, 72 3 | 62 | 7 18 -15, 37 6 15
116 | snow 0 20, 4 20, 4 17, 8 15; desert 10 15, 12 17, 20 13; forest 25 9, 29 5, 31 5, 34 7, 46 4, 52 4, 54 7, 59 5, 72 7 | 48 | 6 15 -15, 23 11 -30
117 | snow 0 20, 4 20, 4 18, 8 14, 13 14; forest 16 16, 22 16, 27 15, 28 9; desert 37 8, 41 6, 49 5; snow 58 4, 63 3, 72 3 | 66 | 7 15 -60, 34 9 -45
118 | snow 0 21, 4 21, 4 19; desert 8 17, 11 17, 14 19, 32 14; forest 35 13, 36 10; snow 56 2, 64 2, 72 6 | 58 | 8 19 -15, 52 3 -30
119 | snow 0 16, 4 16, 4 14, 13 14, 35 7, 37 3; forest 40 3, 41 5, 46 7; desert 48 4; forest 60 1, 72 1 | 64 | 5 15 -15, 40 5 15
120 | snow 0 16, 4 16, 4 12; forest 24 8, 31 8, 35 10; desert 40 6, 44 7, 46 3, 56 3, 60 8, 65 6, 72 4 | 50 | 6 14 -45, 43 8 -15
121 | snow 0 17, 4 17, 4 15, 13 15; desert 19 14, 20 10, 26 10, 30 10; forest 31 7, 33 8, 35 5; desert 40 7, 43 3, 61 1, 67 1, 72 2 | 63 | 8 14 -30, 37 8 -45
122 | snow 0 21, 4 21, 4 18; forest 10 15, 13 16, 16 12, 29 7; snow 41 2, 46 4; desert 51 2, 59 1, 68 1, 72 5 | 62 | 8 16 15, 21 14 -15
123 | snow 0 20, 4 20, 4 16, 8 14, 11 14, 12 16, 18 16, 19 10; desert 23 12, 26 10, 35 10; forest 38 9, 39 6, 41 4, 44 4, 46 5, 59 3, 68 3, 72 6 | 63 | 6 16 -15, 46 9 -15
124 | snow 0 17, 4 17, 4 14, 7 12, 9 12, 10 13, 19 10; forest 22 12, 27 8, 31 10; desert 34 8, 40 7, 41 4, 48 4, 49 8; snow 57 7, 62 8, 72 8 | 44 | 8 13 -30, 19 11 0
125 | snow 0 20, 4 20, 4 18; desert 10 18; forest 20 18, 24 14; snow 30 14, 45 7, 63 2, 72 2 | 67 | 7 17 -45, 24 16 -30
126 | snow 0 18, 4 18, 4 16; forest 7 15, 8 8, 13 10, 16 6, 21 7, 26 5, 30 3, 32 3, 35 5; desert 43 5, 52 5, 57 5; forest 58 1, 66 1, 72 4 | 62 | 20 10 -15, 45 5 -15
127 | snow 0 17, 4 17, 4 14, 9 14; forest 13 15, 18 11, 21 12, 23 9, 32 7; desert 34 8, 38 6, 57 4, 63 4, 72 5 | 60 | 8 15 -15, 19 11 -15
128 | snow 0 18, 4 18, 4 14; desert 8 16, 13 14, 17 15, 19 13, 20 9, 24 9; forest 25 11; desert 37 5, 46 1, 53 1, 59 5, 66 6, 72 5 | 50 | 5 16 -15, 20 13 -15
129 | snow 0 20, 4 20, 4 18, 8 18, 9 11; forest 14 7, 19 7, 20 5, 26 5, 29 6, 38 6; snow 40 7, 43 5, 47 2; desert 57 2, 62 1, 68 1, 72 4 | 65 | 4 18 -15, 13 16 90
130 | snow 0 17, 4 17, 4 15, 11 15, 16 14, 17 11, 22 7, 31 7; desert 36 7, 42 5, 49 5, 51 7; forest 54 5, 63 4, 72 4 | 67 | 8 14 -45, 17 13 -60
131 | snow 0 19, 4 19, 4 16; forest 7 17, 12 14, 19 13, 22 12, 23 9; desert 31 5, 53 3, 56 4; snow 61 2, 72 2 | 65 | 6 17 -15, 33 6 -30
132 | snow 0 16, 4 16, 4 14; desert 9 14, 18 12, 21 8, 25 8; forest 26 10, 29 6, 33 6, 35 7, 39 6, 40 3, 47 3, 49 8; snow 54 7, 63 6, 72 7 | 43 | 3 15 -15, 22 11 0
133 | snow 0 20, 4 20, 4 17, 12 17, 13 15; forest 18 15, 20 17, 22 14, 25 14, 28 15; desert 32 13, 49 10, 53 6, 58 5; forest 59 2, 65 2, 68 5, 72 5 | 61 | 8 17 -30, 25 14 -15
134 | snow 0 18, 4 18, 4 16; forest 22 13, 26 9, 32 9, 34 10, 41 10; desert 44 12, 47 10, 51 11, 53 9, 58 7, 63 6, 64 3, 72 3 | 66 | 13 15 -15, 47 11 -15
135 | snow 0 18, 4 18, 4 14, 8 12; desert 10 12, 13 13, 19 13, 20 6, 28 6, 31 3; forest 35 3, 38 5; desert 59 1, 68 1, 72 3 | 63 | 25 9 -30, 34 6 -30
136 | snow 0 17, 4 17, 4 13, 9 13; forest 13 14, 18 11; snow 27 8, 29 5; desert 35 5, 36 7, 43 6, 49 5, 50 1, 57 1, 62 7, 72 5 | 54 | 7 14 -30, 17 11 -15
137 | snow 0 20, 4 20, 4 17, 6 15, 8 15, 9 17, 14 17, 15 12, 19 12; desert 20 6, 30 6, 39 6; forest 45 6, 58 4, 63 4, 67 9, 72 6 | 60 | 8 17 -30, 25 10 60
138 | snow 0 21, 4 21, 4 18, 12 15; forest 14 13, 18 13, 21 14, 34 12, 39 14, 42 12; desert 46 8; snow 61 3, 72 3 | 63 | 17 15 -15, 26 13 0
139 | snow 0 19, 4 19, 4 15; desert 13 15, 26 9; forest 34 9, 39 11, 44 9, 48 11, 52 7; snow 55 6, 56 3, 61 3, 62 7, 72 5 | 58 | 4 16 -30, 42 11 15
140 | snow 0 18, 4 18, 4 16; forest 8 16, 9 11, 21 5, 29 3; desert 37 3; forest 49 1, 56 1, 61 6, 72 5 | 53 | 3 17 -15, 12 11 90
141 | snow 0 20, 4 20, 4 17, 10 17, 14 14; forest 19 14, 20 16, 22 12, 28 12, 31 13; desert 45 7, 50 4, 59 3, 72 3 | 63 | 5 18 -30, 14 16 -15
142 | snow 0 17, 4 17, 4 14, 10 11; desert 13 13, 16 10, 20 7, 24 7; forest 25 9; desert 45 5, 64 2, 72 2 | 68 | 3 15 -15, 11 13 -30
143 | snow 0 20, 4 20, 4 18, 11 18, 15 14, 19 14, 20 15, 23 14; forest 24 7, 30 7; snow 39 7; desert 56 3, 60 2, 67 2, 72 6 | 62 | 6 18 -45, 33 10 -30
144 | snow 0 16, 4 16, 4 14; desert 9 14, 10 9, 13 11; forest 16 7, 24 7, 33 6, 46 1, 54 1, 57 3, 62 5, 72 3 | 49 | 5 14 -15, 17 7 -30
145 | snow 0 19, 4 19, 4 17, 13 17, 18 16, 19 13; forest 28 11; desert 47 6, 56 6; snow 59 5, 60 2, 72 2 | 64 | 7 17 -15, 47 6 -15
146 | snow 0 17, 4 17, 4 15, 11 13, 14 10; desert 16 10, 18 11, 24 11, 29 11, 35 10; forest 36 6; snow 57 4, 63 4, 64 8, 72 8 | 60 | 38 8 -15, 44 7 0
147 | snow 0 18, 4 18, 4 14, 9 14, 10 7, 14 5, 17 5; forest 18 7, 22 4; desert 26 4, 28 5, 31 6, 34 4, 36 2; forest 38 2, 41 3, 63 1, 68 1, 72 2 | 65 | 7 14 -15, 52 3 -15
148 | snow 0 17, 4 17, 4 13, 13 13, 16 11, 18 11; forest 19 12, 25 12, 31 8, 33 6; desert 37 6, 39 8, 45 7, 46 2, 51 2, 52 3, 63 6, 72 3 | 48 | 4 15 -15, 25 11 -15
149 | snow 0 16, 4 16, 4 12, 8 14, 10 12, 17 12, 20 10; desert 24 10, 26 11; forest 32 8, 33 6; desert 39 6, 42 8, 45 9, 50 7, 64 2, 72 2 | 66 | 5 14 -30, 21 12 -30
150 | snow 0 19, 4 19, 4 16, 24 13, 28 11; forest 33 12, 35 10, 36 7, 40 7, 41 9; snow 45 11, 48 7, 50 8; desert 55 6, 63 4, 72 4 | 66 | 26 13 -15, 34 10 0
151 | snow 0 18, 4 18, 4 14, 7 12, 11 12; desert 14 13, 16 11, 18 11, 20 12, 23 9, 29 9, 32 11; forest 41 10, 55 8, 61 7, 62 1, 67 1, 68 3, 72 2 | 64 | 5 14 -30, 28 11 30
152 | snow 0 20, 4 20, 4 17; forest 9 17, 10 12, 16 9, 21 10; desert 26 6, 35 2, 38 3, 42 1, 51 1; snow 53 5, 60 5, 72 4 | 45 | 4 17 -15, 14 14 -15
153 | snow 0 20, 4 20, 4 18; desert 14 18, 20 18; forest 34 12, 50 8, 55 8; snow 56 3, 63 3, 65 9, 72 6 | 58 | 7 19 -15, 44 9 -15
154 | snow 0 17, 4 17, 4 15; forest 12 15, 13 12, 18 12; desert 20 13, 28 9; forest 47 6, 64 1, 72 1 | 68 | 7 15 -45, 49 5 0
155 | snow 0 17, 4 17, 4 14; forest 14 14, 30 10, 39 8; desert 44 7, 61 4, 72 4 | 64 | 5 14 -15, 30 10 -15
156 | snow 0 21, 4 21, 4 17; desert 9 17; forest 24 12, 33 8; desert 50 2, 55 2, 61 3, 72 6 | 52 | 7 19 75, 35 7 -15
157 | snow 0 18, 4 18, 4 15, 8 16; forest 10 14, 14 10; snow 19 10, 21 12, 27 11, 28 6, 32 7, 35 4; desert 41 4, 46 4, 54 2, 58 1, 67 1, 72 5 | 62 | 3 17 -15, 24 13 -75
158 | snow 0 21, 4 21, 4 19, 8 15, 10 15, 11 17; desert 20 17, 29 14, 34 15, 39 13, 43 12; forest 44 6, 62 3, 72 3 | 65 | 7 16 -30, 55 6 -30
159 | snow 0 17, 4 17, 4 14, 10 14; forest 11 10, 16 12, 20 8; desert 30 8, 32 4, 38 4, 39 6; snow 59 1, 72 1 | 63 | 5 14 -30, 21 9 -15
160 | snow 0 16, 4 16, 4 13, 5 10; desert 7 10, 10 11, 18 7, 21 5, 26 5; forest 29 7, 37 5; snow 42 5, 47 6, 50 2, 57 2, 59 4, 72 4 | 53 | 7 12 -60, 40 7 -15
161 | snow 0 19, 4 19, 4 17, 14 17; forest 20 17, 25 13, 27 11, 32 11; desert 34 12, 48 9, 52 9; forest 53 5, 58 6, 62 2, 72 2 | 64 | 5 17 -30, 24 13 -30
162 | snow 0 16, 4 16, 4 14; forest 13 14, 18 13; desert 39 6, 55 3, 59 2, 67 2, 72 5 | 62 | 8 14 -15, 22 11 -15
163 | snow 0 21, 4 21, 4 17, 9 17, 15 16, 16 12; desert 19 12, 20 13; forest 39 11, 43 7; desert 64 4, 72 4 | 67 | 8 17 -45, 51 10 -15
164 | snow 0 20, 4 20, 4 17; forest 9 17; snow 31 9, 36 11; desert 41 7, 45 6, 46 3, 52 3, 57 8, 67 9, 72 6 | 49 | 6 18 -45, 16 13 0
165 | snow 0 21, 4 21, 4 17, 10 17; desert 19 17, 32 10, 37 10, 40 11; forest 42 9, 46 11, 48 8, 56 6, 64 4, 72 4 | 66 | 7 19 -45, 49 11 0
166 | snow 0 16, 4 16, 4 13, 13 9, 31 7, 34 9; forest 39 7, 43 9; desert 46 7; snow 64 3, 72 3 | 68 | 12 10 15, 39 7 0
167 | snow 0 17, 4 17, 4 13; desert 10 12, 15 13, 19 9; forest 29 9, 39 9, 40 7, 45 7, 48 9; snow 52 8, 58 7, 59 1, 66 1, 68 3, 72 2 | 61 | 24 9 -30, 38 8 30
168 | snow 0 16, 4 16, 4 14, 11 13; forest 17 13, 18 6, 25 6, 30 8, 33 6; desert 41 4, 48 1, 56 1, 60 7; forest 65 4, 72 4 | 52 | 11 13 -30, 26 9 -30
169 | snow 0 20, 4 20, 4 17, 6 14, 9 14, 11 16; forest 21 16, 41 12; desert 58 6, 64 3, 72 3 | 67 | 8 15 -30, 33 13 0
170 | snow 0 21, 4 21, 4 17; desert 10 17, 12 19, 17 16, 21 12; forest 23 10, 27 10, 30 11; desert 32 12, 36 9, 56 4, 60 3, 72 3 | 64 | 6 20 -15, 16 15 0
171 | snow 0 19, 4 19, 4 17, 13 13, 18 14; forest 20 12, 25 12, 27 8, 32 8, 35 10; snow 50 8, 56 7; desert 57 3, 64 2, 72 2 | 67 | 14 14 0, 29 9 -15
172 | snow 0 21, 4 21, 4 19, 7 19; desert 8 13, 10 14, 14 12, 17 8; forest 21 8, 22 9, 27 8, 49 2, 56 2, 61 5, 72 6 | 52 | 7 20 45, 36 5 -15
173 | snow 0 21, 4 21, 4 19, 7 19; forest 8 15; desert 16 12, 24 12, 27 9, 29 9, 30 11, 39 8; snow 45 8, 55 8, 61 8, 62 3, 72 3 | 65 | 5 20 -15, 15 15 -30
174 | snow 0 17, 4 17, 4 13, 13 12, 18 12; desert 23 9, 31 9, 36 10; forest 41 7, 43 9; snow 48 7, 54 3, 61 2, 72 2 | 65 | 6 13 -45, 40 10 15
175 | snow 0 21, 4 21, 4 18, 8 16, 13 18, 16 16, 21 13, 23 14, 26 11, 33 10; forest 42 10; desert 51 10; forest 63 4, 72 4 | 66 | 9 16 -15, 21 13 -15
176 | snow 0 18, 4 18, 4 14, 8 10, 12 10, 13 11, 15 8; forest 21 8, 24 9, 26 10, 31 7, 36 9; desert 41 7, 49 3, 57 3, 60 5, 66 9, 72 7 | 52 | 6 14 -30, 24 10 0
177 | snow 0 21, 4 21, 4 17; desert 7 18, 9 14, 10 12, 16 12; forest 18 13; desert 28 13, 43 9, 51 9, 57 9, 58 2, 67 2, 72 5 | 61 | 8 18 -30, 18 14 -15
178 | snow 0 20, 4 20, 4 16; forest 8 16, 9 13, 11 14, 14 11, 22 11, 31 11, 33 9, 35 9; snow 37 11, 49 9, 50 5; desert 55 5, 57 7, 60 7, 61 2, 72 2 | 64 | 9 15 -30, 21 12 0
179 | snow 0 17, 4 17, 4 14; desert 22 12, 27 10, 36 10, 41 12; forest 46 8, 61 4, 67 4, 72 5 | 64 | 6 15 -45, 55 5 0
180 | snow 0 20, 4 20, 4 16; forest 8 12, 14 12, 15 14, 23 10, 30 8; desert 35 10, 40 7, 46 6, 47 2, 52 2, 54 3; snow 63 6, 72 3 | 49 | 8 14 -30, 21 13 -15
181 | snow 0 18, 4 18, 4 16, 24 12; desert 26 10, 29 10, 30 12; forest 44 9; snow 63 3, 72 3 | 66 | 10 15 0, 56 5 -15
182 | snow 0 18, 4 18, 4 15, 7 13, 11 13, 12 15, 16 12; forest 22 12, 24 13, 29 10, 36 8, 41 9; desert 43 5; forest 59 2, 66 2, 67 8, 72 3 | 62 | 8 15 -30, 26 10 -15
183 | snow 0 17, 4 17, 4 15, 8 15, 9 11, 12 13, 17 10, 22 10, 23 7, 27 5; forest 32 5, 35 7, 40 7, 43 8; desert 48 5, 53 6, 58 3, 68 3, 72 5 | 62 | 7 16 -15, 57 4 -30
184 | snow 0 18, 4 18, 4 15; desert 11 13, 19 13, 23 15, 25 11, 26 7, 30 7; forest 31 9, 50 4, 59 4; desert 61 5, 72 8 | 53 | 25 12 -30, 41 6 -15
185 | snow 0 17, 4 17, 4 13, 5 11; forest 11 11, 13 12; snow 32 9, 40 8, 43 9; desert 48 6, 64 3, 72 3 | 68 | 7 13 -45, 25 9 15
186 | snow 0 20, 4 20, 4 16, 7 12; desert 9 12, 12 14, 33 11; forest 34 7, 36 7, 37 9, 54 3, 61 3, 62 7, 72 5 | 58 | 8 14 -45, 48 6 -30
187 | snow 0 17, 4 17, 4 15, 5 13, 10 13; forest 12 14, 21 10; desert 27 10, 30 11, 33 9, 48 7; snow 52 5, 56 6, 60 2, 68 2, 72 4 | 63 | 7 13 -15, 50 5 -15
188 | snow 0 17, 4 17, 4 14, 13 14; desert 21 13, 23 11, 28 11, 31 12; forest 35 8, 41 8, 44 9, 47 8, 48 4; snow 57 4, 63 5, 72 7 | 51 | 6 14 -45, 37 10 -15
189 | snow 0 19, 4 19, 4 16; forest 12 13, 16 15, 18 12, 22 14; desert 26 11, 40 7, 49 7, 50 5, 55 5, 58 6; forest 64 3, 72 3 | 67 | 13 14 15, 53 5 0
190 | snow 0 21, 4 21, 4 18, 10 18, 28 15, 30 11, 34 11, 35 13; forest 39 14, 42 12, 48 12; desert 52 8, 61 4, 68 4, 72 5 | 63 | 6 20 -15, 30 15 15
191 | snow 0 18, 4 18, 4 14; desert 8 15, 11 13, 19 11; forest 28 10, 31 6, 36 6, 38 8, 41 5; desert 44 5, 46 6, 59 4, 65 4, 67 5, 72 7 | 61 | 4 15 -30, 38 9 -30
192 | snow 0 17, 4 17, 4 13; forest 7 15, 9 12, 11 9, 13 9, 15 10; snow 24 10, 28 7, 34 7; desert 36 8, 40 7, 41 4, 46 4, 50 5, 60 6, 67 7, 72 5 | 43 | 6 15 -30, 14 10 -15
193 | snow 0 20, 4 20, 4 16, 8 14; desert 12 14, 14 15, 22 14, 30 14; forest 31 11, 37 11, 40 13, 44 12, 45 6, 54 2, 62 2, 64 5, 72 5 | 56 | 11 14 15, 33 13 0
194 | snow 0 19, 4 19, 4 17, 8 13; forest 11 13, 14 14, 19 12, 23 10, 25 10, 26 11, 32 11, 33 5; desert 37 6, 42 3; snow 51 3, 60 3, 64 2, 72 2 | 66 | 8 14 -30, 37 11 90
195 | snow 0 18, 4 18, 4 14, 9 14, 11 15, 16 12, 22 12, 24 10, 26 10, 29 11; desert 35 11, 38 9, 41 9, 42 11; forest 48 11, 49 5, 57 3; snow 63 3, 72 6 | 59 | 5 16 -15, 50 9 -45
196 | snow 0 17, 4 17, 4 14, 6 10, 8 10, 11 11; forest 20 11; desert 37 5, 39 7, 42 4, 47 3; forest 54 3, 56 4, 63 4, 72 4 | 49 | 5 11 -30, 35 8 15
197 | snow 0 18, 4 18, 4 15, 12 13; forest 19 13, 25 13, 26 6, 31 6; desert 45 4, 51 4, 64 1, 72 1 | 67 | 27 12 -15, 45 5 -30
198 | snow 0 21, 4 21, 4 19, 9 19, 15 18; desert 16 15, 26 15; forest 30 14, 31 11, 40 7; desert 44 4, 48 6, 52 4, 64 1, 72 1 | 67 | 5 19 -45, 17 17 -15
199 | snow 0 17, 4 17, 4 13, 6 10; forest 8 10, 11 12, 13 13, 17 9; snow 25 9, 27 5; desert 33 5, 34 6, 37 7, 40 5, 53 3, 60 2, 67 2, 72 6 | 62 | 6 14 -30, 15 11 -15
200 | snow 0 17, 4 17, 4 13, 7 15, 11 12; desert 13 10, 16 10, 17 11, 23 7; forest 26 8, 29 6, 37 3, 42 2, 49 2, 52 7, 64 7, 72 5 | 46 | 8 15 -15, 15 14 -15
201 | snow 0 17, 4 17, 4 14, 5 10, 10 10; forest 12 12, 33 8, 36 6; desert 42 6, 44 8, 49 8, 54 7, 55 4; snow 65 4, 72 8 | 59 | 6 13 -45, 32 8 15, 44 8 -15
202 | snow 0 17, 4 17, 4 14, 8 15, 12 13, 22 13, 24 11; desert 26 11, 29 13, 33 12; forest 34 6, 39 7, 42 5, 44 7; snow 46 5, 64 3, 72 3 | 66 | 4 16 -15, 27 12 15, 37 9 -30
203 | snow 0 21, 4 21, 4 17, 7 19; forest 12 15, 29 9; desert 48 5, 53 5, 55 7, 58 3; forest 65 3, 67 8, 72 7 | 61 | 6 19 -15, 28 12 0, 52 7 -15
204 | snow 0 19, 4 19, 4 16, 5 14, 10 14, 11 16, 16 15, 17 8; forest 20 4, 24 4, 25 5, 29 3, 31 3; desert 34 4, 35 2, 39 2, 42 4, 46 1, 52 1, 56 7, 68 3, 72 4 | 49 | 6 18 -15, 23 12 0, 38 10 -30
205 | snow 0 21, 4 21, 4 19; desert 10 19, 11 15, 15 11, 18 11; forest 21 13, 26 12, 27 9, 32 10, 36 8, 39 10; desert 41 7, 49 7, 54 6, 61 4, 66 4, 72 5 | 63 | 7 19 -15, 11 15 -30, 28 13 0
206 | snow 0 20, 4 20, 4 17, 8 14, 12 14; forest 15 16, 18 14, 20 14; snow 23 16, 37 13; desert 40 12, 41 8, 48 7, 54 6, 55 1, 62 1, 68 5, 72 3 | 59 | 6 14 -15, 19 14 -15, 48 8 -60
207 | snow 0 20, 4 20, 4 17; desert 16 15, 17 11, 19 11, 21 12, 26 13; forest 31 10, 34 8, 38 8, 39 9, 42 5, 46 5, 47 6, 52 6, 53 2, 56 4, 61 1, 66 1, 72 4 | 63 | 22 11 -30, 36 12 -15, 55 4 -45
208 | snow 0 21, 4 21, 4 18; forest 12 18, 18 17, 19 11; desert 29 11, 33 11, 34 8, 40 7, 46 6, 47 2, 54 2; snow 58 7, 63 8, 72 3 | 51 | 4 19 -45, 23 15 -15, 41 10 -15
209 | snow 0 21, 4 21, 4 17; desert 18 15, 25 15; forest 34 15, 46 13; snow 49 13, 50 6, 57 6, 61 6, 62 3, 72 3 | 64 | 8 18 -30, 39 15 0, 55 9 -45
210 | snow 0 21, 4 21, 4 18, 7 15, 9 15; forest 12 16, 17 16, 24 15, 28 11, 32 10, 33 7, 41 7; desert 47 7, 48 2, 53 4; forest 55 1, 61 1, 65 4, 72 5 | 58 | 5 18 -30, 13 17 -15, 50 5 -30
211 | snow 0 21, 4 21, 4 17, 10 17; forest 16 14; desert 35 8, 39 10, 44 7, 60 2, 67 2, 68 3, 72 4 | 63 | 8 16 -45, 22 12 -15, 42 12 -75
212 | snow 0 20, 4 20, 4 18, 10 18; desert 18 18, 22 17, 23 11; forest 29 7, 33 8, 37 5, 42 4, 43 1, 52 1, 54 5; desert 59 6, 65 2, 72 4 | 47 | 7 19 -15, 24 15 0, 33 12 -45
213 | snow 0 19, 4 19, 4 15; forest 14 15, 27 12, 29 13, 32 9, 36 9; snow 37 6, 42 7; desert 46 5, 51 5, 63 3, 72 3 | 67 | 5 16 -15, 24 13 0, 38 10 -15
214 | snow 0 20, 4 20, 4 17, 10 17, 23 15, 28 15, 29 12; desert 36 9, 42 5; forest 47 7, 51 5, 56 1, 62 1, 66 6, 72 3 | 58 | 7 18 75, 43 8 -15, 49 10 90
215 | snow 0 17, 4 17, 4 14, 7 12, 10 12; forest 12 14, 17 11, 25 9, 27 11; desert 30 8, 33 9, 36 7; snow 39 4, 42 4, 43 6, 60 1, 67 1, 72 5 | 62 | 7 16 -15, 20 9 15, 37 9 -15
216 | snow 0 17, 4 17, 4 14; desert 10 14, 11 9, 17 8; forest 23 8, 32 6, 50 4, 59 4, 60 10; snow 65 5, 72 6 | 53 | 5 14 -15, 17 10 -45, 23 8 -30
217 | snow 0 19, 4 19, 4 17; forest 12 17; desert 21 13, 26 9, 29 10, 32 8; forest 38 6, 60 2, 67 2, 72 5 | 62 | 3 17 -15, 20 14 -15, 25 12 -15
218 | snow 0 19, 4 19, 4 17, 11 16, 17 16; forest 18 9, 22 6, 25 6, 27 8, 34 8, 37 4, 39 4; desert 40 6, 48 6, 54 3, 61 3, 67 5, 72 6 | 58 | 7 16 -45, 23 13 -15, 44 7 -30
219 | snow 0 18, 4 18, 4 15; desert 11 11, 16 11, 20 7; forest 26 7, 28 8, 37 7; desert 42 7, 45 4, 47 4, 49 5, 51 7, 54 4, 56 5, 61 2, 72 2 | 63 | 14 11 -15, 32 8 30, 54 5 -15
220 | snow 0 21, 4 21, 4 18, 7 15, 9 15, 10 16, 14 18; forest 16 14, 25 14, 37 7, 39 9; snow 42 5; desert 49 2, 59 2, 60 8, 72 5 | 53 | 7 16 -15, 20 13 -45, 48 2 -15
221 | snow 0 16, 4 16, 4 14, 20 9; desert 23 11, 28 8; forest 37 8, 59 2, 68 2, 72 4 | 63 | 14 11 -15, 27 9 -60, 45 6 0
222 | snow 0 20, 4 20, 4 18, 10 18, 11 12; forest 17 11, 35 9, 39 6, 45 6, 46 3; desert 49 4, 54 2; snow 62 2, 64 7, 72 3 | 58 | 8 18 -15, 22 10 -30, 44 5 -15
223 | snow 0 21, 4 21, 4 19, 7 15, 10 15; desert 11 17, 15 18, 20 15; forest 27 11, 31 8, 34 8, 36 9, 40 10; snow 42 7, 45 8, 48 6, 62 4, 67 4, 68 6, 72 5 | 64 | 7 16 -30, 26 12 -15, 37 10 -15
224 | snow 0 16, 4 16, 4 12, 7 14, 12 11; forest 16 13, 21 9, 25 11; desert 28 7, 48 4; forest 58 4, 62 5, 67 5, 72 7 | 52 | 7 15 -15, 12 13 -15, 19 12 -30
225 | snow 0 19, 4 19, 4 15, 21 8; forest 27 8, 30 10, 34 6, 38 2, 40 2, 42 4, 47 5, 52 2, 56 4; desert 59 1, 67 1, 72 5 | 62 | 21 10 -15, 46 5 0, 68 8 15
226 | snow 0 18, 4 18, 4 15; desert 13 15, 20 15, 26 11; forest 27 9, 30 9, 33 11; desert 55 4, 60 4, 63 5, 68 9, 72 8 | 57 | 8 14 -30, 28 12 -30, 52 4 -15
227 | snow 0 19, 4 19, 4 17, 8 13, 11 13, 12 15, 16 11; forest 18 11, 20 12, 22 14, 27 10; snow 35 10, 41 10; desert 42 4, 49 4, 53 3, 62 3, 63 7, 68 7, 72 4 | 57 | 6 16 -30, 13 16 0, 46 5 -45
228 | snow 0 18, 4 18, 4 16, 14 16, 18 13, 21 13, 24 14, 31 11, 37 7; desert 43 7, 44 2, 51 2; forest 53 3, 65 5, 72 4 | 46 | 6 16 -30, 25 13 -30, 54 6 75
229 | snow 0 18, 4 18, 4 16; forest 13 16, 17 16, 18 10; desert 28 10, 50 8, 51 4, 57 4; snow 58 5, 64 1, 72 1 | 67 | 7 15 -45, 21 14 -30, 53 6 -15
230 | snow 0 19, 4 19, 4 15; desert 9 14, 11 11, 17 11, 20 13, 24 11, 27 11, 28 12; forest 33 12, 34 7; snow 41 4, 46 6, 51 3, 57 3, 63 2, 72 2 | 66 | 20 13 -15, 30 13 15, 45 6 -30
231 | snow 0 21, 4 21, 4 17, 8 14, 14 14; forest 15 16, 16 14, 19 14, 20 15; desert 22 16, 27 14; forest 42 11, 63 4, 72 4 | 66 | 5 19 -30, 15 16 0, 55 6 -15
232 | snow 0 21, 4 21, 4 17; forest 8 18, 12 15, 21 12; desert 24 14, 28 12, 31 11, 32 5, 39 1, 46 1, 51 2, 61 3, 68 3, 72 3 | 43 | 6 19 -45, 9 16 -15, 33 9 -30
233 | snow 0 19, 4 19, 4 17; desert 16 15, 19 15, 20 11, 24 12; forest 27 8; desert 37 8, 42 8, 45 10, 49 7, 57 7, 61 7, 62 2, 72 2 | 66 | 31 11 -15, 43 10 -30, 50 8 -15
234 | snow 0 21, 4 21, 4 19; forest 12 16, 29 9; snow 46 7, 51 8; desert 56 6, 64 4, 72 4 | 68 | 22 12 -30, 28 12 15, 46 10 -45
235 | snow 0 20, 4 20, 4 17, 7 13, 11 13; desert 14 14, 18 14, 19 10, 20 6, 26 6, 27 8, 32 8; forest 36 10, 40 6, 55 1, 61 1, 63 6, 72 5 | 58 | 6 14 -60, 24 12 0, 43 8 -30
236 | snow 0 17, 4 17, 4 15; forest 10 15, 11 8, 15 10, 19 8, 23 5, 29 5, 30 6; desert 35 5; snow 49 1, 57 1, 63 7, 72 3 | 52 | 8 14 -45, 12 11 -30, 27 8 -30
237 | snow 0 21, 4 21, 4 18, 8 16, 11 16; desert 14 17, 18 18, 21 16, 25 12, 27 12, 28 14, 31 11, 34 11; forest 37 12, 41 11, 42 6; snow 50 5, 59 1, 68 1, 72 4 | 62 | 20 16 -15, 31 13 -15, 46 7 -30
238 | snow 0 21, 4 21, 4 19, 11 17, 14 13, 18 13, 20 15; forest 22 17, 24 14, 31 10; desert 35 10, 36 3; forest 46 3, 58 1, 64 1, 72 2 | 60 | 15 16 0, 26 13 0, 42 5 -45
239 | snow 0 17, 4 17, 4 15, 10 15, 20 15, 23 15, 24 11, 27 12; forest 30 9, 34 6, 36 6, 38 7, 57 4; desert 61 3, 68 3, 72 7 | 65 | 5 15 -30, 25 11 -30, 60 3 -15
240 | snow 0 16, 4 16, 4 13; desert 8 14, 13 11, 30 9, 32 6, 34 6; forest 37 8, 44 6; desert 49 4, 56 4, 62 6, 68 5, 72 7 | 52 | 4 14 -30, 28 10 0, 47 4 -15
241 | snow 0 18, 4 18, 4 15, 9 16, 12 13, 15 14; forest 19 11, 21 13, 25 9, 28 6; snow 33 6, 34 8, 36 9; desert 41 6, 63 1, 72 1 | 67 | 7 16 -15, 14 13 -15, 24 10 -15
242 | snow 0 19, 4 19, 4 15, 8 12, 11 12, 13 14, 21 14; desert 24 15, 27 11, 31 12, 34 8, 37 10; forest 42 6, 51 6, 59 4, 66 4, 72 7 | 62 | 6 15 -15, 16 15 -30, 30 11 -30
243 | snow 0 21, 4 21, 4 17, 11 17; forest 18 14, 20 12, 22 12, 25 14, 26 11, 28 11, 29 12, 33 14; desert 37 12, 43 11, 44 8, 49 8, 50 3; snow 55 3, 59 5, 64 1, 72 1 | 68 | 6 18 -45, 45 9 -15, 55 6 -15
244 | snow 0 18, 4 18, 4 14; desert 22 12, 28 12, 29 8; forest 34 7, 42 6, 50 4; snow 58 4, 60 7, 65 10, 72 5 | 54 | 33 11 -30, 39 9 -30, 49 5 -30
245 | snow 0 20, 4 20, 4 17; forest 12 17, 15 16, 16 13, 30 11; desert 36 10; forest 57 4, 60 5, 64 2, 72 2 | 67 | 7 18 75, 18 14 -15, 53 4 0
246 | snow 0 21, 4 21, 4 19, 10 19, 17 16, 25 16, 41 9; forest 46 9; desert 53 5, 61 1, 72 1 | 64 | 8 19 -15, 22 16 -45, 49 10 45
247 | snow 0 21, 4 21, 4 19, 8 17; desert 13 19, 18 16, 24 15; forest 27 14, 28 10, 32 12, 35 9, 40 9; desert 41 4, 49 4, 52 5, 55 3, 61 3, 64 7, 72 6 | 57 | 8 19 -15, 16 17 -45, 36 12 -15
248 | snow 0 18, 4 18, 4 16, 6 12; forest 9 12, 11 14, 27 10; snow 28 8, 34 8, 37 9; desert 50 3, 56 3, 58 6, 72 4 | 53 | 6 16 -45, 22 11 -15, 47 3 -15
249 | snow 0 20, 4 20, 4 16, 11 14, 17 14, 20 11, 24 11, 27 13, 33 13; desert 36 14, 39 11, 41 12; forest 43 9, 51 8, 57 8, 58 1, 66 1, 72 5 | 62 | 20 13 0, 31 14 15, 42 9 -45
250 | snow 0 20, 4 20, 4 18; forest 7 15, 10 15, 11 16, 15 13, 18 13; desert 20 15, 22 16, 25 14, 37 11, 38 7, 40 7, 43 9, 48 6, 55 2, 63 2; snow 65 6, 72 6 | 57 | 7 20 30, 3 17 -15, 41 10 0
251 | snow 0 19, 4 19, 4 15, 7 15, 8 11, 15 11; desert 24 11, 25 9, 30 9, 32 10, 37 12, 40 8, 42 9, 44 5, 47 3; forest 51 3, 54 5; snow 60 1, 72 1 | 64 | 7 12 -30, 42 11 0, 57 3 -30
252 | snow 0 19, 4 19, 4 15, 7 17, 11 14; forest 21 14, 25 12, 30 12, 31 13, 36 13; desert 37 7, 43 7; forest 49 4, 56 4, 57 9, 72 8 | 51 | 3 17 -15, 13 14 -45, 45 5 -30
253 | snow 0 19, 4 19, 4 15, 7 16; forest 10 14; desert 29 12, 39 12, 54 5, 59 5, 60 2, 72 2 | 64 | 5 17 -45, 29 12 -15, 50 7 -15
254 | snow 0 21, 4 21, 4 17, 7 18; desert 9 16, 13 14, 18 14, 21 16; forest 40 8; desert 60 1, 67 1, 72 3 | 63 | 8 18 -15, 14 16 -15, 57 1 -15
255 | snow 0 19, 4 19, 4 16, 7 16; forest 8 13, 11 15, 13 11, 17 9; snow 23 9, 25 10, 30 9, 31 6; desert 37 6, 47 6, 60 2, 65 2, 72 4 | 62 | 6 18 -15, 15 15 -30, 31 7 -30
256 | snow 0 19, 4 19, 4 15; desert 14 15; forest 26 13, 31 10, 49 4, 58 4, 62 6, 72 6 | 52 | 7 17 -30, 19 14 -30, 35 8 -15
257 | snow 0 17, 4 17, 4 15, 19 11, 23 13; forest 27 11, 34 11, 50 5; desert 54 2; snow 63 2, 66 4, 72 4 | 58 | 19 12 0, 26 11 -30, 53 3 -30
258 | snow 0 17, 4 17, 4 14, 8 15; desert 12 13, 31 10, 36 11; forest 41 8; snow 63 1, 68 1, 72 3 | 65 | 7 15 -15, 15 13 0, 60 1 -15
259 | snow 0 19, 4 19, 4 15, 8 11, 14 11, 15 13; forest 23 10, 27 12, 31 10, 39 10; desert 45 9, 46 2, 56 2; forest 61 3, 64 1, 72 1 | 66 | 8 12 -30, 23 12 0, 57 5 -30
260 | snow 0 18, 4 18, 4 14, 7 15, 10 13; forest 15 12, 19 13, 23 11, 24 7, 29 7, 30 8, 33 4, 35 4; desert 37 6, 45 2, 52 2, 58 3, 64 6, 72 5 | 48 | 4 16 -30, 18 12 -15, 34 9 -30
261 | snow 0 18, 4 18, 4 16, 8 16, 9 10, 13 7, 18 7, 20 8, 25 8, 27 6; desert 32 6, 35 8; forest 39 6, 43 6, 45 7; desert 51 7, 56 6, 57 1, 64 1, 72 3 | 60 | 6 16 -60, 13 15 15, 10 11 -45
262 | snow 0 18, 4 18, 4 15, 8 16, 12 14, 15 11; forest 19 11, 21 13, 25 14; snow 29 12, 50 8, 54 7; desert 55 4, 59 5, 64 3, 72 3 | 66 | 7 17 -15, 15 13 -60, 56 4 -15
263 | snow 0 18, 4 18, 4 15; desert 10 14, 14 12, 19 12, 21 13, 24 9, 26 9, 27 10, 31 7, 34 4; forest 38 4, 39 6, 43 3, 49 3, 51 5, 55 1, 64 1, 67 2, 72 5 | 58 | 26 12 -15, 33 11 0, 43 9 -30
264 | snow 0 21, 4 21, 4 19, 11 17, 15 18; forest 20 14, 25 15, 27 11, 30 11; desert 31 5, 34 5, 35 2, 39 4, 44 1, 52 1; snow 54 2, 62 6, 72 3 | 46 | 15 17 -15, 21 16 -15, 32 13 -30
265 | snow 0 21, 4 21, 4 17; desert 9 18, 13 14; forest 19 11, 29 11, 33 10; snow 34 4, 36 2, 42 2, 43 3, 64 1, 72 1 | 66 | 5 19 -15, 17 12 0, 44 6 -15
266 | snow 0 18, 4 18, 4 15; forest 23 12, 28 13, 32 11, 33 8, 35 8, 36 10; desert 41 10; forest 50 9, 56 9, 57 3, 63 3, 72 5 | 60 | 6 16 -60, 32 12 0, 43 13 60
267 | snow 0 16, 4 16, 4 13; forest 7 9, 10 9, 12 11, 21 7; desert 25 4, 29 4, 32 5, 34 6, 38 4, 44 4, 49 2, 58 1, 68 1, 72 3 | 62 | 9 10 -30, 17 10 0, 36 8 90
268 | snow 0 18, 4 18, 4 16, 8 12; desert 11 12, 14 13; forest 28 7, 33 9, 35 5, 40 7, 43 3, 48 2, 53 2; desert 54 4, 59 7, 72 4 | 50 | 21 11 -15, 27 11 0, 37 10 -15
269 | snow 0 19, 4 19, 4 16, 9 16; forest 10 9, 17 9, 25 9, 34 7, 36 8; snow 39 4; desert 49 4, 61 1, 72 1 | 64 | 6 16 -30, 22 11 -15, 43 7 -30
270 | snow 0 19, 4 19, 4 16, 6 12, 11 12, 14 13, 16 10, 22 10; desert 25 12, 35 12, 45 12, 51 12; forest 52 8, 58 8, 63 4, 72 4 | 66 | 7 16 75, 23 11 -15, 58 9 -15
271 | snow 0 19, 4 19, 4 16, 7 12; forest 9 12, 12 13, 13 10, 17 10, 18 11, 23 12; desert 28 10, 32 7, 37 7, 40 9, 57 4, 63 4; snow 64 8, 72 5 | 59 | 6 17 -45, 17 10 -15, 35 10 -15
272 | snow 0 19, 4 19, 4 16; desert 13 13, 19 13, 24 12, 32 12, 34 14; forest 39 10, 42 10, 43 4, 48 4, 51 10; snow 56 5, 64 9, 72 8 | 45 | 29 14 15, 39 12 -15, 50 7 60
273 | snow 0 20, 4 20, 4 16, 8 18; forest 13 15, 34 11, 38 10, 39 7, 44 8, 47 5; desert 48 2, 54 2, 56 4; forest 64 1, 72 1 | 66 | 3 19 -15, 24 12 0, 52 6 -30
274 | snow 0 18, 4 18, 4 14, 7 16, 9 12; forest 10 9, 13 9, 15 11, 18 13, 20 10; desert 40 8, 59 4, 72 4 | 63 | 6 16 -45, 12 14 -15, 20 12 -15
275 | snow 0 19, 4 19, 4 16, 11 16, 17 16, 18 12, 23 12, 24 8, 30 8; desert 32 9; forest 41 7, 50 5; desert 56 5, 57 2, 61 3, 63 1, 72 1 | 66 | 8 15 -30, 28 11 -45, 60 7 -30
276 | snow 0 20, 4 20, 4 16; forest 7 12, 12 12, 15 13; snow 19 15, 23 13, 26 13, 27 8; desert 32 9, 37 6, 46 3, 53 3, 57 6, 67 8, 72 4 | 50 | 7 17 -30, 17 14 0, 27 13 -15
277 | snow 0 21, 4 21, 4 17, 9 17, 14 19, 19 17; desert 32 9, 48 5, 52 7, 55 3; forest 60 3, 64 9, 72 7 | 57 | 8 19 -15, 48 6 15, 62 12 45
278 | snow 0 20, 4 20, 4 16, 9 16, 17 16, 18 13, 20 13, 22 15, 25 16; forest 27 13, 32 11; desert 38 11; snow 53 7, 60 3, 67 3, 72 5 | 64 | 6 17 -30, 23 16 0, 34 10 -60
279 | snow 0 20, 4 20, 4 17, 6 14, 12 14; desert 13 15, 15 12, 18 12, 19 14; forest 41 12, 47 8; snow 62 4, 72 4 | 65 | 4 15 -15, 31 14 -15, 49 10 -15
280 | snow 0 19, 4 19, 4 15, 22 11, 27 13; forest 30 11, 34 12, 36 9; desert 40 8, 41 5, 45 6; forest 49 2, 58 2, 61 5, 72 6 | 53 | 22 13 0, 34 11 -30, 42 9 -30
281 | snow 0 21, 4 21, 4 19, 10 17, 15 19; forest 17 16, 20 15, 21 11, 26 11, 35 8; desert 37 4, 43 4, 45 5, 64 1, 72 1 | 68 | 9 17 15, 28 13 0, 39 10 -45
282 | snow 0 16, 4 16, 4 14, 22 11, 25 7; desert 29 7, 31 9, 33 10; forest 36 8, 39 5, 42 5; desert 45 7, 48 9, 52 7, 61 4, 66 4, 72 7 | 63 | 21 11 0, 33 9 -15, 40 9 15
283 | snow 0 16, 4 16, 4 12, 8 9, 13 9, 15 10, 18 12, 23 8, 25 4; forest 28 4, 30 6, 35 5; snow 55 2; desert 63 1, 72 1 | 67 | 6 10 -15, 18 10 -30, 62 1 -15
284 | snow 0 17, 4 17, 4 13, 8 15, 11 13, 16 14, 18 10, 33 8; desert 39 7, 40 2, 47 2, 49 6; forest 59 7, 67 6, 72 5 | 43 | 6 16 -15, 15 13 -30, 60 8 45
285 | snow 0 18, 4 18, 4 16, 7 16; forest 8 13, 17 12, 19 9, 24 9, 26 10; desert 33 10; snow 40 9, 45 5, 48 6, 52 3, 55 4, 60 2, 67 2, 72 6 | 64 | 4 17 -15, 11 14 -45, 43 5 -30
286 | snow 0 19, 4 19, 4 16, 10 16, 12 14, 14 14; desert 16 16, 29 10, 31 8, 36 8, 39 10; forest 43 8, 45 8, 47 10, 53 9, 54 3; snow 61 3, 67 8, 72 5 | 57 | 6 17 -45, 30 10 0, 39 11 15
287 | snow 0 20, 4 20, 4 18, 13 18, 20 17, 23 17, 24 10, 31 7; forest 35 8, 39 4; desert 48 4, 51 6; forest 56 3, 65 3, 68 4, 72 4 | 59 | 7 18 -45, 23 17 -60, 33 7 90
288 | snow 0 19, 4 19, 4 16, 8 14, 14 14; forest 17 16; desert 32 9, 35 8, 36 2, 39 4, 42 1, 49 1, 50 5, 59 4, 72 5 | 46 | 7 17 -30, 15 16 30, 41 2 -30
289 | snow 0 17, 4 17, 4 13; desert 7 11, 11 11, 13 13, 18 13; forest 37 5, 45 5, 52 4, 57 5; desert 61 1, 68 1, 72 4 | 63 | 7 12 -60, 33 6 -15, 46 5 30
290 | snow 0 20, 4 20, 4 17, 11 17; forest 14 16, 15 11, 17 9, 23 9; snow 26 11; desert 33 11, 42 8, 51 5, 54 6, 59 2, 66 2, 72 5 | 63 | 5 18 -15, 21 14 0, 49 5 0
291 | snow 0 19, 4 19, 4 17, 5 14, 11 14, 13 16, 16 14; desert 20 14, 22 15, 30 14, 38 12, 45 12; forest 49 12, 50 5, 54 1, 64 1, 72 4 | 58 | 8 15 -15, 18 14 -15, 52 12 30
292 | snow 0 16, 4 16, 4 14; forest 10 14, 17 11; desert 23 11, 32 11, 41 11, 46 10; snow 47 3, 54 3, 58 8, 72 5 | 51 | 3 15 -15, 10 14 -30, 24 12 -15
293 | snow 0 16, 4 16, 4 12, 8 9, 9 7, 11 7, 12 8, 21 8, 28 8, 32 9; desert 34 6, 42 6; forest 45 8, 50 6, 59 3; snow 64 3, 66 9, 72 7 | 61 | 4 16 -75, 6 11 -15, 52 5 -15
294 | snow 0 18, 4 18, 4 16; forest 14 16, 27 8, 33 7; desert 39 5, 45 5; forest 58 2, 67 2, 72 5 | 62 | 5 17 -15, 24 10 -15, 41 6 -30
295 | snow 0 20, 4 20, 4 18, 8 18, 9 11, 13 12; forest 18 8, 27 8, 31 4, 40 4, 44 2, 49 2, 52 3; desert 55 4, 58 1, 67 1, 72 2 | 62 | 5 19 -15, 32 10 0, 56 4 -15
296 | snow 0 21, 4 21, 4 18, 7 16, 13 16; desert 16 17; forest 28 14, 35 13, 39 14, 41 11, 45 10, 46 3; desert 53 3, 55 4, 61 9, 67 6, 72 6 | 49 | 4 19 -15, 12 18 45, 34 13 0
297 | snow 0 21, 4 21, 4 19, 8 15, 14 15, 17 16, 20 13; forest 22 13, 24 14, 42 8, 44 10; snow 48 8, 52 7, 53 4, 58 5; desert 63 3, 72 3 | 65 | 6 16 -60, 33 10 0, 60 3 -15
298 | snow 0 20, 4 20, 4 17, 9 17, 13 14; desert 19 14, 22 15; forest 38 12, 44 12, 48 12, 49 6, 55 6, 56 3, 64 3, 66 4, 72 6 | 59 | 7 18 -15, 14 13 -60, 28 15 90
299 | snow 0 18, 4 18, 4 15; forest 12 15; desert 30 9, 36 9, 37 5, 41 5; snow 43 7, 49 7, 50 4, 57 2, 65 2, 72 4 | 60 | 6 15 -15, 19 12 -15, 38 8 -15
300 | snow 0 18, 4 18, 4 15; desert 12 15, 22 15; forest 31 11, 34 10, 35 7, 48 4, 56 4; snow 57 7, 66 9, 72 7 | 50 | 6 16 -45, 35 10 0, 44 9 -45
