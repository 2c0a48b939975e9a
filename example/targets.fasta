>virus made up
TTTCCTCATGTACCTTACTATCGCGCGAGTAATGTAGGCGAAATAGTAAACCATTTTACG
GAGGATACCAAATTCCTCCTTATTCAGGACCTAACCTGAGGTAAACCAGGTCTCTCCGCC
CCCTTATAAAGGGACGCCGCATATAAAGAGTTCCATCTGCGAAATGCTCGAAATAGGCAA
TGACGGATATATATTAAAAAGTGTTTTAAGATACATTGAGGCCCGTTCGTGCTCCTCGCC
CTGAAGCATTCCAGTAGGTACTGCCTTATCAGTATAATGGTCGGGCGTACGGCTCATTCT
TCATGTGCAACCTAGGGAGAATGTGTACATACGCTCTTACTGCGGTCGCGTCTAATAATA
TACATTTGCTTCGTTGACTAGCAACCCAGGGCGCCCGTAAGTCCGTTAACGGCCCACCCA
>geneA made up
GTATTCCTAACGGAGCATAAGACCATCTGCGAAATGCTTTGTCGAACCTTGGTCCAAGAT
CGGGACTCGGTCTCCAGGTAAGACGGGCTCATTCATAAACGTTACTAAGGGGTATAATCT
TCTATTTGTGGGTGGGAACACTACGTGGGTAGACTCCATAATTACAGCAGTCTTGTGCGC
>geneB made up
CTAGGGGCGCCCCAATTCGGTTCCGTTCTGCAGGGTCAATCTTGTCGCGGCTGATGAATT
TGAAGCAGTGGCCGGGAGTGTGTGCTCAGGAGTTCGTCCCATGACACGATAGAGAGAGAA
CATCCTGTTGGGACGCCGCATATAAAGTCACCTCGCTTGGATGAGCCATATAGACCGCCT
>geneC made up
CTCGTCGTGTTGATCTACCTGACATGTCTCATTATTGGTGCCTCTCGCTTAGACTCATCA
TTCGGGTAGTAGACATTATATTCGATACCGTGGTAGCCTAGGGTGTTAACACCCCTATAA
CACATTAGTCCCTTGTATGCAGGCGGTATCGGCGTTGTGAACACCGATGGAGGTATCCAG
