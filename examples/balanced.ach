101 091000019 1234567892701060930A094101FIRST BANK             ACME LTD                       
5200ACME LTD                            1123456789PPDPAYROLL         270107   1091000010000001
6220764012511001             0000120000               ANN                     0091000010000001
6321234567801002             0000095050               BO LEE                  1091000010000002
705INCLUDES OVERTIME                                                               00010000002
6220764012511003             0000080000               CY                      0091000010000003
6221234567801004             0000064000               DEE                     0091000010000004
6220764012511005             0000110000               ED                      0091000010000005
6270910000199001             0000469050               OFFSET                  0091000010000006
820000000700567117320000004690500000004690501123456789                         091000010000001
5200ACME LTD                            1123456789PPDRENT            270107   1091000010000002
6271234567802001             0000050000               FLO                     0091000010000007
6270764012512002             0000045000               GUS                     1091000010000008
705JANUARY                                                                         00010000008
6220910000199001             0000095000               OFFSET                  0091000010000009
820000000400290858040000000950000000000950001123456789                         091000010000002
9000002000002000000110085797536000000564050000000564050                                       
9999999999999999999999999999999999999999999999999999999999999999999999999999999999999999999999
9999999999999999999999999999999999999999999999999999999999999999999999999999999999999999999999
9999999999999999999999999999999999999999999999999999999999999999999999999999999999999999999999
