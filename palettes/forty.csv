name,curve,400,415,430,445,460,475,490,505,520,535,550,565,580,595,610,625,640,655,670,685,700,730,760
Lemon Yellow,absorption,2.2,2.2,2.19,2.15,1.94,1.29,0.463,0.108,0.0245,0.0079,0.00474,0.00414,0.00403,0.004,0.004,0.004,0.004,0.004,0.004,0.004,0.004,0.004,0.004
Lemon Yellow,scattering,0.145,0.142,0.139,0.136,0.134,0.131,0.129,0.126,0.124,0.122,0.12,0.118,0.116,0.114,0.113,0.111,0.11,0.108,0.107,0.105,0.104,0.101,0.0988
Hansa Yellow,absorption,3,3,3,2.96,2.83,2.36,1.36,0.468,0.122,0.032,0.0111,0.00636,0.0053,0.00507,0.00502,0.005,0.005,0.005,0.005,0.005,0.005,0.005,0.005
Hansa Yellow,scattering,0.182,0.178,0.174,0.17,0.167,0.164,0.161,0.158,0.155,0.153,0.15,0.148,0.145,0.143,0.141,0.139,0.137,0.135,0.133,0.131,0.13,0.127,0.124
Cadmium Yellow,absorption,5.01,5.01,5,4.98,4.87,4.35,2.78,0.96,0.219,0.0477,0.0139,0.0075,0.00628,0.00605,0.00601,0.006,0.006,0.006,0.006,0.006,0.006,0.006,0.006
Cadmium Yellow,scattering,0.532,0.52,0.512,0.5,0.488,0.48,0.472,0.464,0.456,0.448,0.44,0.432,0.428,0.42,0.412,0.408,0.4,0.396,0.391,0.386,0.381,0.371,0.362
New Gamboge,absorption,2.98,2.96,2.9,2.78,2.57,2.2,1.7,1.14,0.678,0.368,0.19,0.0979,0.0522,0.0301,0.0195,0.0145,0.0121,0.011,0.0105,0.0102,0.0101,0.01,0.01
New Gamboge,scattering,0.0726,0.071,0.0695,0.0681,0.0668,0.0655,0.0643,0.0632,0.0621,0.061,0.06,0.059,0.0581,0.0572,0.0564,0.0556,0.0548,0.054,0.0533,0.0526,0.0519,0.0506,0.0494
Naples Yellow,absorption,1.09,1.06,1.01,0.936,0.826,0.684,0.527,0.378,0.257,0.17,0.113,0.0785,0.0578,0.0458,0.0389,0.035,0.0328,0.0316,0.0309,0.0305,0.0303,0.0301,0.03
Naples Yellow,scattering,1.82,1.78,1.74,1.7,1.67,1.64,1.61,1.58,1.55,1.53,1.5,1.48,1.45,1.43,1.41,1.39,1.37,1.35,1.33,1.31,1.3,1.27,1.24
Indian Yellow,absorption,3.2,3.19,3.16,3.11,2.99,2.77,2.38,1.82,1.2,0.685,0.355,0.176,0.0864,0.0441,0.0245,0.0155,0.0114,0.00955,0.0087,0.00832,0.00815,0.00803,0.00801
Indian Yellow,scattering,0.0484,0.0474,0.0464,0.0454,0.0445,0.0437,0.0429,0.0421,0.0414,0.0407,0.04,0.0394,0.0387,0.0382,0.0376,0.037,0.0365,0.036,0.0355,0.0351,0.0346,0.0338,0.0329
Cadmium Orange,absorption,5.01,5.01,5.01,5,5,4.97,4.86,4.53,3.66,2.2,0.92,0.308,0.0979,0.0341,0.0155,0.0102,0.00862,0.00818,0.00805,0.00801,0.008,0.008,0.008
Cadmium Orange,scattering,0.532,0.52,0.512,0.5,0.488,0.48,0.472,0.464,0.456,0.448,0.44,0.432,0.428,0.42,0.412,0.408,0.4,0.396,0.391,0.386,0.381,0.371,0.362
Pyrrole Orange,absorption,2.61,2.61,2.61,2.61,2.61,2.61,2.61,2.59,2.53,2.3,1.63,0.709,0.207,0.0568,0.0206,0.0124,0.0105,0.0101,0.01,0.01,0.01,0.01,0.01
Pyrrole Orange,scattering,0.303,0.296,0.29,0.284,0.278,0.273,0.268,0.263,0.259,0.254,0.25,0.246,0.242,0.238,0.235,0.232,0.228,0.225,0.222,0.219,0.216,0.211,0.206
Vermilion,absorption,3.61,3.61,3.61,3.61,3.61,3.61,3.61,3.61,3.6,3.53,3.19,2.11,0.766,0.186,0.0485,0.0214,0.0162,0.0152,0.015,0.015,0.015,0.015,0.015
Vermilion,scattering,0.387,0.379,0.371,0.363,0.356,0.35,0.343,0.337,0.331,0.325,0.32,0.315,0.31,0.305,0.301,0.296,0.292,0.288,0.284,0.28,0.277,0.27,0.264
Cadmium Red,absorption,5.53,5.53,5.53,5.53,5.53,5.53,5.53,5.53,5.52,5.48,5.3,4.48,2.48,0.753,0.183,0.0595,0.0356,0.0311,0.0302,0.03,0.03,0.03,0.03
Cadmium Red,scattering,0.484,0.472,0.464,0.456,0.444,0.436,0.428,0.42,0.412,0.408,0.4,0.394,0.388,0.382,0.376,0.37,0.365,0.36,0.355,0.351,0.346,0.338,0.33
Pyrrole Red,absorption,1.37,1.56,1.79,2.02,2.17,2.23,2.24,2.23,2.22,2.22,2.2,2.11,1.64,0.678,0.163,0.0518,0.0335,0.0306,0.0301,0.03,0.03,0.03,0.03
Pyrrole Red,scattering,0.242,0.237,0.232,0.227,0.223,0.218,0.214,0.211,0.207,0.203,0.2,0.197,0.194,0.191,0.188,0.185,0.183,0.18,0.178,0.175,0.173,0.169,0.165
Alizarin Crimson,absorption,1.05,1.09,1.16,1.25,1.37,1.53,1.69,1.83,1.92,1.97,1.95,1.8,1.44,0.887,0.433,0.207,0.122,0.0934,0.0843,0.0813,0.0804,0.08,0.08
Alizarin Crimson,scattering,0.0605,0.0592,0.058,0.0568,0.0557,0.0546,0.0536,0.0526,0.0517,0.0508,0.05,0.0492,0.0484,0.0477,0.047,0.0463,0.0457,0.045,0.0444,0.0438,0.0433,0.0422,0.0412
Quinacridone Rose,absorption,0.439,0.43,0.427,0.453,0.545,0.753,1.07,1.4,1.62,1.73,1.72,1.49,0.927,0.355,0.109,0.0423,0.026,0.0219,0.0208,0.0204,0.0202,0.0201,0.02
Quinacridone Rose,scattering,0.0363,0.0355,0.0348,0.0341,0.0334,0.0328,0.0322,0.0316,0.031,0.0305,0.03,0.0295,0.0291,0.0286,0.0282,0.0278,0.0274,0.027,0.0266,0.0263,0.026,0.0253,0.0247
Opera Pink,absorption,0.143,0.137,0.132,0.134,0.16,0.253,0.467,0.776,1.03,1.16,1.13,0.859,0.372,0.0973,0.0245,0.0093,0.00617,0.00544,0.00521,0.00512,0.00507,0.00503,0.00501
Opera Pink,scattering,0.0484,0.0474,0.0464,0.0454,0.0445,0.0437,0.0429,0.0421,0.0414,0.0407,0.04,0.0394,0.0387,0.0382,0.0376,0.037,0.0365,0.036,0.0355,0.0351,0.0346,0.0338,0.0329
Quinacridone Magenta,absorption,0.454,0.436,0.419,0.42,0.471,0.619,0.9,1.27,1.6,1.82,1.9,1.83,1.56,1.05,0.532,0.233,0.112,0.0703,0.0566,0.0522,0.0508,0.0501,0.05
Quinacridone Magenta,scattering,0.0484,0.0474,0.0464,0.0454,0.0445,0.0437,0.0429,0.0421,0.0414,0.0407,0.04,0.0394,0.0387,0.0382,0.0376,0.037,0.0365,0.036,0.0355,0.0351,0.0346,0.0338,0.0329
Potter's Pink,absorption,0.507,0.521,0.536,0.551,0.567,0.586,0.609,0.631,0.646,0.644,0.613,0.547,0.45,0.349,0.268,0.217,0.188,0.174,0.167,0.163,0.162,0.16,0.16
Potter's Pink,scattering,0.363,0.355,0.348,0.341,0.334,0.328,0.322,0.316,0.31,0.305,0.3,0.295,0.291,0.286,0.282,0.278,0.274,0.27,0.266,0.263,0.26,0.253,0.247
Cobalt Violet,absorption,0.155,0.143,0.122,0.11,0.128,0.189,0.303,0.459,0.615,0.725,0.78,0.787,0.749,0.658,0.514,0.351,0.22,0.138,0.096,0.076,0.0671,0.0613,0.0603
Cobalt Violet,scattering,0.242,0.237,0.232,0.227,0.223,0.218,0.214,0.211,0.207,0.203,0.2,0.197,0.194,0.191,0.188,0.185,0.183,0.18,0.178,0.175,0.173,0.169,0.165
Dioxazine Violet,absorption,0.638,0.605,0.546,0.512,0.563,0.722,0.994,1.35,1.71,1.98,2.15,2.24,2.26,2.24,2.15,1.95,1.62,1.21,0.845,0.6,0.467,0.373,0.354
Dioxazine Violet,scattering,0.0484,0.0474,0.0464,0.0454,0.0445,0.0437,0.0429,0.0421,0.0414,0.0407,0.04,0.0394,0.0387,0.0382,0.0376,0.037,0.0365,0.036,0.0355,0.0351,0.0346,0.0338,0.0329
Ultramarine,absorption,0.265,0.211,0.184,0.193,0.237,0.331,0.505,0.782,1.14,1.5,1.77,1.94,2.03,2.07,2.07,2.03,1.95,1.8,1.56,1.25,0.916,0.419,0.22
Ultramarine,scattering,0.0847,0.0829,0.0811,0.0795,0.0779,0.0764,0.075,0.0737,0.0724,0.0712,0.07,0.0689,0.0678,0.0668,0.0658,0.0648,0.0639,0.063,0.0622,0.0614,0.0606,0.0591,0.0577
Cobalt Blue,absorption,0.209,0.168,0.14,0.139,0.163,0.217,0.318,0.487,0.738,1.05,1.36,1.61,1.78,1.87,1.9,1.87,1.71,1.37,0.88,0.467,0.244,0.118,0.102
Cobalt Blue,scattering,0.266,0.261,0.255,0.25,0.245,0.24,0.236,0.232,0.228,0.224,0.22,0.216,0.213,0.21,0.207,0.204,0.201,0.198,0.195,0.193,0.19,0.186,0.181
Indanthrone Blue,absorption,0.872,0.771,0.678,0.652,0.688,0.779,0.929,1.14,1.4,1.66,1.87,2.02,2.12,2.18,2.21,2.23,2.24,2.24,2.25,2.25,2.25,2.25,2.25
Indanthrone Blue,scattering,0.0484,0.0474,0.0464,0.0454,0.0445,0.0437,0.0429,0.0421,0.0414,0.0407,0.04,0.0394,0.0387,0.0382,0.0376,0.037,0.0365,0.036,0.0355,0.0351,0.0346,0.0338,0.0329
Prussian Blue,absorption,0.933,0.822,0.685,0.61,0.607,0.649,0.731,0.859,1.04,1.29,1.59,1.91,2.22,2.48,2.69,2.83,2.93,2.99,3.04,3.06,3.08,3.09,3.1
Prussian Blue,scattering,0.0363,0.0355,0.0348,0.0341,0.0334,0.0328,0.0322,0.0316,0.031,0.0305,0.03,0.0295,0.0291,0.0286,0.0282,0.0278,0.0274,0.027,0.0266,0.0263,0.026,0.0253,0.0247
Phthalo Blue,absorption,0.842,0.624,0.408,0.281,0.236,0.244,0.294,0.399,0.589,0.899,1.33,1.84,2.31,2.66,2.89,3.02,3.09,3.13,3.15,3.16,3.16,3.17,3.17
Phthalo Blue,scattering,0.0363,0.0355,0.0348,0.0341,0.0334,0.0328,0.0322,0.0316,0.031,0.0305,0.03,0.0295,0.0291,0.0286,0.0282,0.0278,0.0274,0.027,0.0266,0.0263,0.026,0.0253,0.0247
Cerulean Blue,absorption,0.35,0.299,0.234,0.181,0.156,0.161,0.193,0.261,0.38,0.568,0.832,1.15,1.46,1.72,1.9,1.99,1.99,1.89,1.66,1.29,0.863,0.305,0.142
Cerulean Blue,scattering,0.387,0.379,0.371,0.363,0.356,0.35,0.343,0.337,0.331,0.325,0.32,0.315,0.31,0.305,0.301,0.296,0.292,0.288,0.284,0.28,0.277,0.27,0.264
Cobalt Teal,absorption,0.575,0.488,0.37,0.252,0.167,0.119,0.0984,0.0988,0.123,0.193,0.352,0.654,1.08,1.47,1.73,1.83,1.84,1.77,1.62,1.36,1.02,0.417,0.16
Cobalt Teal,scattering,0.339,0.332,0.324,0.318,0.312,0.306,0.3,0.295,0.29,0.285,0.28,0.276,0.271,0.267,0.263,0.259,0.256,0.252,0.249,0.246,0.242,0.236,0.231
Phthalo Green,absorption,2.13,1.93,1.59,1.15,0.773,0.531,0.411,0.37,0.387,0.477,0.702,1.15,1.8,2.46,2.9,3.13,3.23,3.27,3.29,3.3,3.3,3.3,3.3
Phthalo Green,scattering,0.0363,0.0355,0.0348,0.0341,0.0334,0.0328,0.0322,0.0316,0.031,0.0305,0.03,0.0295,0.0291,0.0286,0.0282,0.0278,0.0274,0.027,0.0266,0.0263,0.026,0.0253,0.0247
Viridian,absorption,0.998,0.94,0.835,0.684,0.523,0.401,0.332,0.31,0.33,0.403,0.559,0.805,1.08,1.3,1.42,1.47,1.48,1.45,1.39,1.29,1.15,0.772,0.468
Viridian,scattering,0.121,0.118,0.116,0.114,0.111,0.109,0.107,0.105,0.103,0.102,0.1,0.0984,0.0969,0.0954,0.094,0.0926,0.0913,0.09,0.0888,0.0877,0.0865,0.0844,0.0824
Hooker's Green,absorption,2.54,2.52,2.47,2.34,2.04,1.55,1.07,0.781,0.671,0.667,0.738,0.887,1.12,1.39,1.65,1.83,1.94,1.99,2.02,2.04,2.04,2.05,2.05
Hooker's Green,scattering,0.0726,0.071,0.0695,0.0681,0.0668,0.0655,0.0643,0.0632,0.0621,0.061,0.06,0.059,0.0581,0.0572,0.0564,0.0556,0.0548,0.054,0.0533,0.0526,0.0519,0.0506,0.0494
Sap Green,absorption,2.69,2.68,2.66,2.58,2.37,1.95,1.35,0.856,0.598,0.507,0.506,0.56,0.661,0.8,0.951,1.08,1.17,1.23,1.26,1.28,1.29,1.3,1.3
Sap Green,scattering,0.0726,0.071,0.0695,0.0681,0.0668,0.0655,0.0643,0.0632,0.0621,0.061,0.06,0.059,0.0581,0.0572,0.0564,0.0556,0.0548,0.054,0.0533,0.0526,0.0519,0.0506,0.0494
Chromium Oxide,absorption,6.59,6.56,6.5,6.33,5.93,5.13,3.95,2.85,2.2,1.98,2.07,2.45,3.1,3.84,4.4,4.68,4.71,4.53,4.14,3.56,2.92,2.02,1.7
Chromium Oxide,scattering,0.776,0.756,0.74,0.728,0.712,0.7,0.684,0.672,0.66,0.652,0.64,0.628,0.62,0.612,0.6,0.592,0.584,0.576,0.568,0.56,0.552,0.54,0.528
Green Gold,absorption,2.78,2.77,2.74,2.67,2.45,1.96,1.24,0.646,0.357,0.255,0.233,0.245,0.275,0.316,0.36,0.399,0.43,0.45,0.463,0.47,0.475,0.478,0.48
Green Gold,scattering,0.0605,0.0592,0.058,0.0568,0.0557,0.0546,0.0536,0.0526,0.0517,0.0508,0.05,0.0492,0.0484,0.0477,0.047,0.0463,0.0457,0.045,0.0444,0.0438,0.0433,0.0422,0.0412
Yellow Ochre,absorption,2.32,2.26,2.18,2.05,1.87,1.63,1.35,1.05,0.783,0.563,0.4,0.289,0.216,0.171,0.143,0.126,0.115,0.109,0.105,0.103,0.102,0.101,0.1
Yellow Ochre,scattering,0.29,0.284,0.278,0.272,0.267,0.262,0.257,0.253,0.248,0.244,0.24,0.236,0.232,0.229,0.226,0.222,0.219,0.216,0.213,0.21,0.208,0.202,0.198
Raw Sienna,absorption,1.61,1.56,1.5,1.43,1.33,1.2,1.06,0.9,0.744,0.6,0.475,0.374,0.295,0.237,0.195,0.165,0.145,0.13,0.121,0.114,0.109,0.104,0.102
Raw Sienna,scattering,0.182,0.178,0.174,0.17,0.167,0.164,0.161,0.158,0.155,0.153,0.15,0.148,0.145,0.143,0.141,0.139,0.137,0.135,0.133,0.131,0.13,0.127,0.124
Burnt Sienna,absorption,1.93,1.93,1.92,1.9,1.88,1.84,1.78,1.68,1.55,1.37,1.16,0.945,0.745,0.582,0.462,0.38,0.326,0.292,0.272,0.259,0.251,0.244,0.241
Burnt Sienna,scattering,0.145,0.142,0.139,0.136,0.134,0.131,0.129,0.126,0.124,0.122,0.12,0.118,0.116,0.114,0.113,0.111,0.11,0.108,0.107,0.105,0.104,0.101,0.0988
Venetian Red,absorption,6.65,6.65,6.65,6.64,6.63,6.6,6.54,6.41,6.12,5.56,4.61,3.4,2.26,1.48,1.04,0.826,0.728,0.684,0.665,0.656,0.653,0.651,0.65
Venetian Red,scattering,0.58,0.568,0.556,0.544,0.536,0.524,0.516,0.504,0.496,0.488,0.48,0.472,0.464,0.456,0.452,0.444,0.44,0.432,0.428,0.42,0.416,0.404,0.395
Burnt Umber,absorption,2.21,2.18,2.14,2.08,2.02,1.94,1.85,1.75,1.63,1.51,1.39,1.27,1.16,1.06,0.971,0.897,0.837,0.788,0.749,0.719,0.695,0.663,0.644
Burnt Umber,scattering,0.145,0.142,0.139,0.136,0.134,0.131,0.129,0.126,0.124,0.122,0.12,0.118,0.116,0.114,0.113,0.111,0.11,0.108,0.107,0.105,0.104,0.101,0.0988
Sepia,absorption,2,1.97,1.94,1.9,1.85,1.81,1.75,1.7,1.64,1.58,1.52,1.47,1.41,1.36,1.32,1.28,1.24,1.21,1.18,1.16,1.14,1.11,1.09
Sepia,scattering,0.0968,0.0947,0.0927,0.0908,0.0891,0.0874,0.0857,0.0842,0.0827,0.0813,0.08,0.0787,0.0775,0.0763,0.0752,0.0741,0.073,0.072,0.0711,0.0701,0.0692,0.0675,0.0659
Payne's Gray,absorption,1.07,1.08,1.1,1.12,1.15,1.18,1.23,1.29,1.35,1.43,1.5,1.57,1.63,1.69,1.73,1.76,1.79,1.81,1.82,1.83,1.84,1.84,1.85
Payne's Gray,scattering,0.0847,0.0829,0.0811,0.0795,0.0779,0.0764,0.075,0.0737,0.0724,0.0712,0.07,0.0689,0.0678,0.0668,0.0658,0.0648,0.0639,0.063,0.0622,0.0614,0.0606,0.0591,0.0577
Lamp Black,absorption,2.76,2.75,2.74,2.73,2.72,2.72,2.71,2.7,2.69,2.68,2.67,2.66,2.65,2.65,2.64,2.63,2.63,2.63,2.62,2.62,2.62,2.61,2.61
Lamp Black,scattering,0.121,0.118,0.116,0.114,0.111,0.109,0.107,0.105,0.103,0.102,0.1,0.0984,0.0969,0.0954,0.094,0.0926,0.0913,0.09,0.0888,0.0877,0.0865,0.0844,0.0824
Chinese White,absorption,0.0712,0.023,0.0085,0.00502,0.00423,0.00405,0.00401,0.004,0.004,0.004,0.004,0.004,0.004,0.004,0.004,0.004,0.004,0.004,0.004,0.004,0.004,0.004,0.004
Chinese White,scattering,2.18,2.13,2.09,2.04,2,1.97,1.93,1.89,1.86,1.83,1.8,1.77,1.74,1.72,1.69,1.67,1.64,1.62,1.6,1.58,1.56,1.52,1.48
