tube  primer    stretch           ΔG  bound  stuck  main competitor          ΔG  takes
   1  virus2/F  virus:131-290  -13.2  98.8%   0.0%  geneA/F                -2.0   0.0%
   1  virus2/R  virus:131-290  -12.3  95.6%   0.0%  virus2/F, on its site  -3.4   0.0%
   1  geneA/F   geneA:21-160   -13.1  98.6%   0.0%  virus2/F               -2.0   0.0%
   1  geneA/R   geneA:21-160   -12.5  96.6%   0.0%  itself                 -1.4   0.0%

   2  virus1/F  virus:11-170   -13.0  98.4%   1.2%  itself                 -7.4   1.2%
   2  virus1/R  virus:11-170   -13.6  99.3%   0.0%  geneB/F                -2.1   0.0%
   2  virus3/F  virus:251-410  -11.8  90.9%   0.0%  virus1/R               -1.2   0.0%
   2  virus3/R  virus:251-410  -13.1  98.6%   0.0%  geneB/F                -3.1   0.0%
   2  geneB/F   geneB:16-150   -14.0  99.7%   0.0%  virus3/R               -3.1   0.0%
   2  geneB/R   geneB:16-150   -12.6  96.8%   0.0%  virus1/R               -2.0   0.0%
   2  geneC/F   geneC:31-170   -12.9  98.0%   0.0%  virus1/F               -1.9   0.0%
   2  geneC/R   geneC:31-170   -13.5  99.2%   0.0%  virus1/R               -1.3   0.0%

The weakest primer is virus3/F, with 90.9% bound.
