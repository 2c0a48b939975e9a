pair,target,forward,reverse,forward_nM,reverse_nM,target_nM
virus1,virus,TACCTTACTATCGCGCGA,CGAGCATTTCGCAGATGG,200,200,0.01
virus2,virus,GGGACGCCGCATATAAAG,GTACGCCCGACCATTATA,200,200,0.01
virus3,virus,CCAGTAGGTACTGCCTTA,GTTAACGGACTTACGGGC,200,200,0.01
geneA,geneA,GACCATCTGCGAAATGCT,TATGGAGTCTACCCACGT,200,200,0.01
geneB,geneB,TTCGGTTCCGTTCTGCAG,TGACTTTATATGCGGCGT,200,200,0.01
geneC,geneC,ATTATTGGTGCCTCTCGC,CCATCGGTGTTCACAACG,200,200,0.01
