id,x,y,period
101,10430,20461,Roman
102,10485,20394,
103,10530,20093,
104,10540,20322,
105,10603,20245,Roman
106,10676,20388,Roman
107,10690,20309,Roman
108,10755,20470,
109,10757,20288,
110,10765,20371,
111,10852,20431,
112,10930,20048,Saxon
113,11325,20347,Saxon
114,11538,20044,
115,11544,20113,Roman
116,11629,20205,Roman
117,11820,20312,Roman
118,11866,20483,
119,11892,20317,
120,11974,20434,
121,12011,20381,Saxon
122,12043,20429,
123,12061,20020,Roman
124,12354,20093,
125,12371,20352,
126,12447,20184,
127,12490,20471,
128,12530,20120,
129,12595,20454,
130,12596,20167,
131,12692,20421,
132,12806,20396,
133,12872,20489,
134,12906,20371,
135,13006,20338,
136,13111,20318,
137,13139,20448,
138,13272,20072,
139,13466,20408,Saxon
140,13527,20213,
141,13732,20476,Saxon
142,13796,20390,Roman
143,10206,20800,Saxon
144,10253,20550,Saxon
145,10372,20546,Roman
146,10444,20784,
147,10450,20607,
148,10537,20676,
149,10548,20980,
150,10620,20736,
151,10705,20800,
152,10706,20647,
153,10761,20719,Roman
154,10809,20654,Roman
155,10872,20569,
156,10893,20796,
157,10928,20505,
158,11026,20809,Saxon
159,11188,20527,
160,11619,20999,Roman
161,11660,20799,Roman
162,11661,20847,Saxon
163,11699,20904,
164,11772,20792,
165,11907,20898,
166,11932,20692,
167,12017,20980,
168,12163,20633,
169,12169,20885,Roman
170,12522,20654,Roman
171,12525,20605,
172,12559,20741,
173,12590,20886,
174,12689,20855,
175,12797,20827,
176,12808,20774,
177,12894,20809,
178,13008,20771,
179,13026,20970,
180,13043,20655,
181,13104,20747,
182,13175,20593,
183,13213,20731,
184,13235,20516,
185,13266,20916,
186,13697,20741,
187,13809,20655,
188,10043,21456,Saxon
189,10057,21003,Roman
190,10216,21290,Saxon
191,10533,21407,Saxon
192,10545,21351,Roman
193,10580,21271,
194,10695,21309,
195,10813,21352,
196,10852,21247,
197,10940,21388,Saxon
198,10950,21118,Saxon
199,11053,21422,Saxon
200,11059,21027,
201,11163,21319,Saxon
202,11177,21466,
203,11224,21383,
204,11301,21416,
205,11381,21317,Roman
206,11451,21215,
207,11455,21001,Roman
208,11464,21479,
209,11530,21112,Roman
210,11723,21165,Roman
211,12028,21484,
212,12109,21378,Roman
213,12147,21081,
214,12184,21286,Roman
215,12261,21173,Roman
216,12461,21073,Saxon
217,12470,21290,
218,12599,21406,Roman
219,12718,21212,
220,12961,21307,
221,13012,21474,
222,13296,21057,
223,13345,21004,Roman
224,13709,21396,Roman
225,10239,21759,
226,10403,21918,
227,10407,21803,
228,10446,21668,
229,10490,21534,
230,10531,21836,Saxon
231,10639,21887,
232,10742,21670,
233,10758,21920,Saxon
234,10884,21957,
235,11006,21996,Saxon
236,11008,21938,
237,11062,21588,
238,11128,21619,
239,11170,21979,Saxon
240,11208,21521,Roman
241,11235,21920,
242,11256,21713,Roman
243,11276,21561,Roman
244,11303,21510,
245,11338,21601,
246,11379,21815,Roman
247,11413,21536,
248,11452,21761,
249,11488,21813,
250,11502,21916,Roman
251,11541,21585,Saxon
252,11661,21618,Saxon
253,11694,21655,
254,11703,21899,
255,11768,21656,
256,11780,21726,Roman
257,11788,21793,Roman
258,11810,21960,
259,11817,21644,Roman
260,11852,21825,
261,11859,21698,
262,11887,21691,
263,11946,21590,Roman
264,12172,21789,
265,12384,21718,
266,12461,21528,
267,12702,21663,Roman
268,12735,21707,
269,12823,21802,
270,12845,21514,
271,12906,21966,
272,12935,21834,
273,12963,21722,
274,12991,21592,
275,13161,21502,
276,13324,21538,
277,13395,21936,
278,13425,21820,
279,13449,21694,
280,13469,21575,Saxon
281,10153,22259,Roman
282,10180,22113,
283,10502,22090,Roman
284,10673,22141,Roman
285,10745,22183,
286,10823,22334,Saxon
287,11104,22296,
288,11126,22033,Saxon
289,11188,22300,Saxon
290,11241,22079,Saxon
291,11358,22119,
292,11483,22156,Saxon
293,11595,22108,
294,11604,22185,Saxon
295,11619,22002,Roman
296,11632,22448,
297,11683,22195,
298,11715,22230,
299,11765,22091,
300,11799,22157,Roman
301,12065,22394,
302,12108,22329,
303,12115,22122,Saxon
304,12213,22080,
305,12228,22305,
306,12231,22147,
307,12333,22455,
308,12346,22038,
309,12505,22402,
310,12831,22327,Saxon
311,12855,22210,
312,12884,22079,
313,12988,22369,Saxon
314,13141,22394,
315,13186,22174,
316,13285,22422,Saxon
317,13314,22303,
318,13340,22188,Saxon
319,13374,22066,
320,13455,22293,
321,13812,22206,
322,10175,22592,
323,10206,22556,
324,10836,22585,Roman
325,10952,22571,
326,11539,22592,
327,11649,22572,Saxon
328,12219,22503,Roman
329,13586,22577,
330,13697,22555,
