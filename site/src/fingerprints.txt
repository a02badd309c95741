1 6f716fcd00a9 4b56946da76c
2 a58b9099cea7 ee2e90fdeca5
3 ae741ef2d827 84fad4201f80
4 7076ec75dbd1 5fbfbb5654f3
5 d456fcb348de 7d3deab9e2fa
6 dea7e488baca 73a4e54b078e
7 fc726c30b6fb 77817430bc77
8 2fee9b047f2a 44978d482e97
9 cb239ee3af21 90b1fbf23555
10 5519cc1527e6 87450afca22b
11 7c71a2b508fd 78b7d31d1616
12 ec4e7c028922 1e3560217573
13 3d90e96a7d55 298046d2f78a
14 c7ddc881fdbe 7ac24718f08d
15 2a2b54413261 a556f8ba3336
16 0d2b2a14ff7a b666217b51b3
17 bd040b9011fc 73bc1ba5de34
18 7751ac3560ee 91bde2c74e68
19 63f089847090 4c697978f63f
20 548a4b97a7d2 67f11acfbd8f
21 f7843a7fc90d b06f28da35ae
22 87d1fbc951bc 945180b1f03a
23 c62623eb4ec6 2a5e12c791fa
24 527d8fbe046c 0d2d06740ffc
25 a426b95ba701 2a20e7c5e372
26 c205cd963f76 2d7b2804fd7e
27 3d5a57e24983 18e37738a040
28 e83204e4a90f bf38624cc54b
29 f4d638086a01 6a7b08c72694
30 c77f82a12775 5baf56903f9e
31 870d821dad13 51ad23eb6138
32 72521dddbdcf 1719d5129375
33 7f480a9c4ea9 800a35ac3e8e
34 6240b101744b 5dad9f0406af
35 4fe73cccc9b9 d0d4534f1272
36 02ff2ac910de a321a8915cdb
37 cd5bf589adc3 88359ab0d1ba
38 519f0d946e53 07204682f5b9
39 8721b34da314 45c263b751b5
40 26d20ed73a1c 6d4d9b1aa953
41 ff64da69ed12 54cd23c9601e
42 5c5f6c4d8819 c7a43f368805
43 e8e92ab5a9a9 e504018df017
44 a5b7693ff5c7 b5c97cff88cf
45 4b752f42b0ef 266a93274c39
46 c536aa4ea123 cd0c36ed8cab
47 3fb711b1093f e382ed01037d
48 697d59219a0c 6c0c2d527f33
49 1614a4822572 284ac5824339
50 301d7b9bb0d8 20166a085585
51 af0428555155 1762ed56738e
52 bba6a5da2ef5 50c0500467de
53 9a2430777473 57c2465a0425
54 e4aad4c458e2 8de044133f45
55 7592ab433a30 49411c25d187
56 d691ebf5530c da3b4e6e3846
57 4e9732bf7d8a f16e167bed9a
58 7590b82ebccf 6564aa5b2e60
59 889c79d20d0f a551df67bd7e
60 d9f19015b5de ef78d35d0851
61 b572efb16f60 683f1da6ae2d
62 3f2006198c1a d0642d0db010
63 d0e3d8144e86 d9d8c672b628
64 2e5f6cde649a a0e3783b2b7a
65 299047830689 194931378fe1
66 ee9f646f17e0 65f4ccc7fdc9
67 da92be3f1b06 020111ed6da5
68 63fbd504408a 1dd8086bef9d
69 8bde2296b791 6c23bca2d208
70 970cf4455e07 c54c71262a04
71 372ec1acc64e 8ba122920bda
72 e474e0198924 98e422521064
73 b48f0cae92d9 4d61931b8d7b
74 00f32ca1e8f0 7cff2946a496
75 bd6c9c71d5a1 f96c96becd1f
76 f205424b08b2 77fc08e7163f
77 f40fc48a716a 7edb6c6f0b3c
78 bf6f113732d5 5838d22a58b1
79 e1d8405bfdf4 fa6677ab6a73
80 79a61b38ece7 3a8de6ba8267
81 1c4c95c6d7c0 8e58aec4e08a
82 5a4b51faf9e6 f497f20c3ca9
83 1c99ace03f08 e35db39cce49
84 97e1fe1ff46f 5d142eedd40f
85 623f9c954f58 1f638bf8d140
86 9f2263fdee3e 1f4db3c989ad
87 61c413c7c631 a935e8f01bc2
88 e1953cab6cd3 86b67378b128
89 7294c0d615a8 6fe938383838
90 390455562bfd 14fd657beb95
91 273915fe143e 29ec06d2b984
92 155f6ee7184d 69b147b5ec87
93 95df2e7f61bc 9215cd5fa7b1
94 c5ce7c391be8 c16f30970eda
95 fcdc0d77df28 86461e32dee7
96 e58be7150d6f 2684ce4463ba
97 d098c2cfad9d 1199196224e6
98 0f43ff889092 7ad315b01500
99 06a5fcda32f9 b58f08227e23
100 95e8788ccfbc ea23bc5c4063
101 901903db48a8 ad0848413c21
102 52c23ff75d8c f14e899699d5
103 3f412c5898b6 8d6f7a219613
104 a131d752da11 d22ac4737965
105 272d0e399d95 b0ab770d8a4c
106 3fc38750e441 fcc5d5f7e90e
107 84abaf8a056a c32e3888eb5b
108 87ea9ba274b0 7e7f92282395
109 78fcf97d6ad0 3b5ac5d708e7
110 830534e853b6 232f7d9045f4
111 e3f59df817a6 00e9dbf1f29b
112 92abefafdf59 5f5983bd087a
113 49d60de2dc72 27aeef6efed8
114 29a0bf9919e0 39bc93918eee
115 2803ec5051de d885aa0948c0
116 d7f6a0a60790 bfe984cbffbb
117 929c94d60875 89c002ed5205
118 e9e9a8d90294 ebe8b2e1688a
119 0f1a2d25e212 3537e78d05ac
120 e4eb0511aa02 5d350bb15f46
121 8868484bb26b 399584b18529
122 9780516c7a12 aa45fcbfeac9
123 fd2d3357858a 2864ebfd5616
124 955e7015dbad e3002486fa08
125 840dc0614bec 6fd07fef6fba
126 8e457a26b879 0977d5326341
127 d55bc0d1f904 b409c2af7118
128 931957181f34 c3bca88d2af5
129 b2c664d71606 74734b852668
130 efce8d464e76 9b3adb33ee59
131 2fe498dbc53f bbe779e7df00
132 463754433cc0 d0a142921ef6
133 f08014c67300 7abf5ce38a15
134 ed4e33986481 0b8fc0f7ab14
135 fcab78aea112 7ca29f2cf4df
136 3623234b3035 e9d2f97c42c9
137 af2637b81ae1 82dd8399bb00
138 931c2f8a9d9a c4dbaad3ce7b
139 3beb34c200d4 03b6b4f892a3
140 339e2650bb06 84d9ecb383ac
141 cb7307f2e881 154228342455
142 63da19e11d35 b54268c6ac53
143 cb7bb8c56fee cbfc354f975d
144 535fb032e661 c0cb24ba0fef
145 ddc0e90c9953 0f048d96db9c
146 e85537fc2baa 0cc9e34425fa
147 aa5c137c6fdb ffc4956de4cc
148 100b8e59ccc0 2efe113984a4
149 6429f7ec93b4 cfb0031d24ec
150 4f0a5ee38306 200732c43a2b
151 ccf0bff3c548 d12db267c661
152 c1a5b77b4544 220f42613322
153 8db6dbe01b16 ed2bfdbe8895
154 cbb4beae2fe9 fe4a17228d5b
155 dd05476785a2 2c3ddef40028
156 0859e97e6a49 d56d6af8392e
157 2c41ec45082c ba12714eb758
158 cab767128bf3 45a12bc42355
159 a55d0b576ebc 317c3033bca0
160 36f13dd9c321 de34af6b4f5b
161 672c061da766 ecf3aed4b954
162 db2eb10c7222 ebe46136706c
163 6e6bd191c35b c7f000e8f110
164 263f5842da30 809065fbe6d5
165 977b51cbc788 dc6583700c29
166 467119bc10f6 ecc6b8a7f295
167 64fdfc67f0de 5104b3d196e3
168 d2ab6081f492 a838b0ef9c29
169 e3634c7e4f1c 690e1d1f7093
170 a0b6bac02c47 c0619d31d635
171 64ddd8666efe e95a91ccf860
172 77eb17fa8c4e bb555a32f6ab
173 4e89f864d911 1964bf8287e5
174 a6a78f9fa977 732f5d55d0cf
175 eb8b0cd930ee 91f10eceb142
176 e2b4534a72bf 5b7e89984a01
177 22a159fed525 c81b52a97bd1
178 f72ba98dda35 fa9bc44b57ba
179 9f1cba21667d 843c5f928527
180 abc530712665 ec0ef19bef77
181 605911ab96de 041ede893887
182 c438922cd218 b90ff6702ae0
183 ed075b2439b9 cc79b1cd3c9a
184 eb8245a0ee3f 408a0d1c6fdc
185 8c82c8d82afd eaa183c228ac
186 1efb263d4f28 39ceaa984eb1
187 6485cfff5c4b 68d825db5710
188 9fa0844e9da6 0bb23c29400a
189 5a44a8f34762 6ddaa2185a12
190 086c001e521a 337b4e9db226
191 79a79aa19b89 115af743965a
192 b738db02c763 cf51df4054f4
193 cb8c70bf34b7 3b184f331135
194 b0686bf480fe 70622df78af8
195 2a03c80aadd4 c47f48860bb7
196 0c51f8242fee f976e2ed4097
197 fbdd96d45fdc cb2558fafeb6
198 e544b9f6fa15 6cac56e6de84
199 f12a23353673 4cb3d6165d29
200 d4c0af7aabed ad0340180441
