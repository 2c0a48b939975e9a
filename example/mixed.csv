pair,target,forward,reverse,forward_nM,reverse_nM,target_nM,tube
virus1,virus,TACCTTACTATCGCGCGA,CGAGCATTTCGCAGATGG,200,200,0.01,12
virus2,virus,GGGACGCCGCATATAAAG,GTACGCCCGACCATTATA,200,200,0.01,3
virus3,virus,CCAGTAGGTACTGCCTTA,GTTAACGGACTTACGGGC,200,200,0.01,12
geneA,geneA,GACCATCTGCGAAATGCT,TATGGAGTCTACCCACGT,200,200,0.01,12
geneB,geneB,TTCGGTTCCGTTCTGCAG,TGACTTTATATGCGGCGT,200,200,0.01,3
geneC,geneC,ATTATTGGTGCCTCTCGC,CCATCGGTGTTCACAACG,200,200,0.01,3
