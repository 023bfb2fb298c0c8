top_cm,bottom_cm,hardness,grain_type,grain_size_mm
0,15,F,PP,1
15,35,1F,RG,0.3
35,36,F,SH,4
36,38,K,MFcr,
38,100,P-,RG,0.5
100,120,4F,FCxr,1.5
