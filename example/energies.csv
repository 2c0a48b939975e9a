step,dH,dS,note
AA/TT,-7.9,-22.2,stacked pairs in 1 M NaCl (after SantaLucia 1998)
AT/TA,-7.2,-20.4,
TA/AT,-7.2,-21.3,
CA/GT,-8.5,-22.7,
GT/CA,-8.4,-22.4,
CT/GA,-7.8,-21.0,
GA/CT,-8.2,-22.2,
CG/GC,-10.6,-27.2,
GC/CG,-9.8,-24.4,
GG/CC,-8.0,-19.9,
initiation,0.2,-5.6,
terminal_AT,2.2,6.9,
AG/TT,1.0,0.9,single G-T mismatches (after Allawi and SantaLucia 1997)
AT/TG,-2.5,-8.3,
CG/GT,-4.1,-11.7,
CT/GG,-2.8,-8.0,
GG/CT,3.3,10.4,
GT/CG,-4.4,-12.3,
TG/AT,-0.1,-1.7,
TT/AG,-1.3,-5.3,
loop_start,0,-8.4,a rough straight line for bulges and internal loops
unpaired,0,-0.8,
