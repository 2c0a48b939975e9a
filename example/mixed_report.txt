tube  primer    stretch           ΔG  bound  stuck  main competitor     ΔG  takes
   3  virus2/F  virus:131-290  -13.2  98.3%  28.7%  geneB/R           -9.9  28.7%
   3  virus2/R  virus:131-290  -12.3  95.6%   0.0%  geneB/R           -3.4   0.0%
   3  geneB/F   geneB:16-150   -14.0  99.7%   0.0%  itself            -2.9   0.0%
   3  geneB/R   geneB:16-150   -12.6  95.6%  28.7%  virus2/F          -9.9  28.7%
   3  geneC/F   geneC:31-170   -12.9  98.0%   0.0%  virus2/R          -1.3   0.0%
   3  geneC/R   geneC:31-170   -13.5  99.2%   0.0%  virus2/F          -2.2   0.0%

  12  virus1/F  virus:11-170   -13.0  98.4%   1.2%  itself            -7.4   1.2%
  12  virus1/R  virus:11-170   -13.6  98.0%  66.5%  geneA/F          -11.5  66.5%
  12  virus3/F  virus:251-410  -11.8  90.9%   0.0%  virus1/F          -1.2   0.0%
  12  virus3/R  virus:251-410  -13.1  98.6%   0.0%  virus3/F          -0.9   0.0%
  12  geneA/F   geneA:21-160   -13.1  96.0%  66.5%  virus1/R         -11.5  66.5%
  12  geneA/R   geneA:21-160   -12.5  96.6%   0.0%  itself            -1.4   0.0%

The weakest primer is virus3/F, with 90.9% bound.
