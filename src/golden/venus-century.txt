1. 10 May 2028 (day 496): Venus stops and turns backward
2. 22 Jun 2028 (day 539): Venus stops and turns forward
3. 17 Dec 2029 (day 1081): Venus stops and turns backward
4. 26 Jan 2030 (day 1122): Venus stops and turns forward
5. 20 Jul 2031 (day 1662): Venus stops and turns backward
6. 1 Sep 2031 (day 1705): Venus stops and turns forward
7. 27 Feb 2033 (day 2250): Venus stops and turns backward
8. 10 Apr 2033 (day 2292): Venus stops and turns forward
9. 30 Sep 2034 (day 2830): Venus stops and turns backward
10. 11 Nov 2034 (day 2872): Venus stops and turns forward
11. 8 May 2036 (day 3416): Venus stops and turns backward
12. 20 Jun 2036 (day 3459): Venus stops and turns forward
13. 14 Dec 2037 (day 4001): Venus stops and turns backward
14. 24 Jan 2038 (day 4041): Venus stops and turns forward
15. 18 Jul 2039 (day 4581): Venus stops and turns backward
16. 30 Aug 2039 (day 4624): Venus stops and turns forward
17. 25 Feb 2041 (day 5169): Venus stops and turns backward
18. 8 Apr 2041 (day 5211): Venus stops and turns forward
19. 28 Sep 2042 (day 5749): Venus stops and turns backward
20. 9 Nov 2042 (day 5791): Venus stops and turns forward
21. 6 May 2044 (day 6335): Venus stops and turns backward
22. 18 Jun 2044 (day 6378): Venus stops and turns forward
23. 12 Dec 2045 (day 6920): Venus stops and turns backward
24. 21 Jan 2046 (day 6961): Venus stops and turns forward
25. 15 Jul 2047 (day 7501): Venus stops and turns backward
26. 28 Aug 2047 (day 7544): Venus stops and turns forward
27. 22 Feb 2049 (day 8089): Venus stops and turns backward
28. 5 Apr 2049 (day 8131): Venus stops and turns forward
29. 25 Sep 2050 (day 8669): Venus stops and turns backward
30. 6 Nov 2050 (day 8711): Venus stops and turns forward
31. 4 May 2052 (day 9255): Venus stops and turns backward
32. 15 Jun 2052 (day 9298): Venus stops and turns forward
33. 9 Dec 2053 (day 9840): Venus stops and turns backward
34. 19 Jan 2054 (day 9880): Venus stops and turns forward
35. 13 Jul 2055 (day 10421): Venus stops and turns backward
36. 25 Aug 2055 (day 10464): Venus stops and turns forward
37. 20 Feb 2057 (day 11009): Venus stops and turns backward
38. 3 Apr 2057 (day 11050): Venus stops and turns forward
39. 23 Sep 2058 (day 11588): Venus stops and turns backward
40. 4 Nov 2058 (day 11630): Venus stops and turns forward
41. 1 May 2060 (day 12175): Venus stops and turns backward
42. 13 Jun 2060 (day 12218): Venus stops and turns forward
43. 7 Dec 2061 (day 12759): Venus stops and turns backward
44. 16 Jan 2062 (day 12800): Venus stops and turns forward
45. 11 Jul 2063 (day 13340): Venus stops and turns backward
46. 23 Aug 2063 (day 13383): Venus stops and turns forward
47. 18 Feb 2065 (day 13928): Venus stops and turns backward
48. 31 Mar 2065 (day 13970): Venus stops and turns forward
49. 21 Sep 2066 (day 14508): Venus stops and turns backward
50. 2 Nov 2066 (day 14550): Venus stops and turns forward
51. 29 Apr 2068 (day 15094): Venus stops and turns backward
52. 11 Jun 2068 (day 15137): Venus stops and turns forward
53. 4 Dec 2069 (day 15679): Venus stops and turns backward
54. 14 Jan 2070 (day 15719): Venus stops and turns forward
55. 8 Jul 2071 (day 16260): Venus stops and turns backward
56. 21 Aug 2071 (day 16303): Venus stops and turns forward
57. 15 Feb 2073 (day 16848): Venus stops and turns backward
58. 29 Mar 2073 (day 16890): Venus stops and turns forward
59. 18 Sep 2074 (day 17428): Venus stops and turns backward
60. 30 Oct 2074 (day 17470): Venus stops and turns forward
61. 27 Apr 2076 (day 18014): Venus stops and turns backward
62. 8 Jun 2076 (day 18057): Venus stops and turns forward
63. 2 Dec 2077 (day 18598): Venus stops and turns backward
64. 11 Jan 2078 (day 18639): Venus stops and turns forward
65. 6 Jul 2079 (day 19180): Venus stops and turns backward
66. 18 Aug 2079 (day 19223): Venus stops and turns forward
67. 13 Feb 2081 (day 19767): Venus stops and turns backward
68. 27 Mar 2081 (day 19809): Venus stops and turns forward
69. 16 Sep 2082 (day 20347): Venus stops and turns backward
70. 28 Oct 2082 (day 20389): Venus stops and turns forward
71. 24 Apr 2084 (day 20934): Venus stops and turns backward
72. 6 Jun 2084 (day 20977): Venus stops and turns forward
73. 29 Nov 2085 (day 21518): Venus stops and turns backward
74. 9 Jan 2086 (day 21559): Venus stops and turns forward
75. 4 Jul 2087 (day 22099): Venus stops and turns backward
76. 16 Aug 2087 (day 22142): Venus stops and turns forward
77. 10 Feb 2089 (day 22687): Venus stops and turns backward
78. 24 Mar 2089 (day 22729): Venus stops and turns forward
79. 13 Sep 2090 (day 23267): Venus stops and turns backward
80. 25 Oct 2090 (day 23309): Venus stops and turns forward
81. 22 Apr 2092 (day 23853): Venus stops and turns backward
82. 4 Jun 2092 (day 23896): Venus stops and turns forward
83. 27 Nov 2093 (day 24437): Venus stops and turns backward
84. 7 Jan 2094 (day 24478): Venus stops and turns forward
85. 1 Jul 2095 (day 25019): Venus stops and turns backward
86. 14 Aug 2095 (day 25062): Venus stops and turns forward
87. 8 Feb 2097 (day 25607): Venus stops and turns backward
88. 22 Mar 2097 (day 25648): Venus stops and turns forward
89. 11 Sep 2098 (day 26186): Venus stops and turns backward
90. 23 Oct 2098 (day 26228): Venus stops and turns forward
91. 21 Apr 2100 (day 26773): Venus stops and turns backward
92. 2 Jun 2100 (day 26816): Venus stops and turns forward
93. 25 Nov 2101 (day 27357): Venus stops and turns backward
94. 5 Jan 2102 (day 27398): Venus stops and turns forward
95. 30 Jun 2103 (day 27939): Venus stops and turns backward
96. 12 Aug 2103 (day 27982): Venus stops and turns forward
97. 7 Feb 2105 (day 28526): Venus stops and turns backward
98. 20 Mar 2105 (day 28568): Venus stops and turns forward
99. 9 Sep 2106 (day 29106): Venus stops and turns backward
100. 22 Oct 2106 (day 29148): Venus stops and turns forward
101. 18 Apr 2108 (day 29693): Venus stops and turns backward
102. 31 May 2108 (day 29736): Venus stops and turns forward
103. 23 Nov 2109 (day 30276): Venus stops and turns backward
104. 3 Jan 2110 (day 30317): Venus stops and turns forward
105. 28 Jun 2111 (day 30858): Venus stops and turns backward
106. 10 Aug 2111 (day 30901): Venus stops and turns forward
107. 4 Feb 2113 (day 31446): Venus stops and turns backward
108. 18 Mar 2113 (day 31487): Venus stops and turns forward
109. 7 Sep 2114 (day 32025): Venus stops and turns backward
110. 19 Oct 2114 (day 32068): Venus stops and turns forward
111. 16 Apr 2116 (day 32613): Venus stops and turns backward
112. 29 May 2116 (day 32655): Venus stops and turns forward
113. 20 Nov 2117 (day 33196): Venus stops and turns backward
114. 31 Dec 2117 (day 33237): Venus stops and turns forward
115. 26 Jun 2119 (day 33778): Venus stops and turns backward
116. 8 Aug 2119 (day 33821): Venus stops and turns forward
117. 2 Feb 2121 (day 34365): Venus stops and turns backward
118. 15 Mar 2121 (day 34407): Venus stops and turns forward
119. 4 Sep 2122 (day 34945): Venus stops and turns backward
120. 17 Oct 2122 (day 34987): Venus stops and turns forward
121. 14 Apr 2124 (day 35532): Venus stops and turns backward
122. 26 May 2124 (day 35575): Venus stops and turns forward
123. 18 Nov 2125 (day 36115): Venus stops and turns backward
124. 29 Dec 2125 (day 36156): Venus stops and turns forward
