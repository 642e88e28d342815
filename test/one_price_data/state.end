
1030993971 13221 25 2 4344
