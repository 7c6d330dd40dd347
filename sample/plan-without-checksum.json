{"exam":"a729a499b7932b0e9b2fcfe1d88042f16e41474aa161397c9cf4947512e214fb","seed":"2027","versions":[[{"question":2,"options":"CBAD"},{"question":11,"options":"CADB"},{"question":8,"options":"AB"},{"question":4,"options":"ABCD"},{"question":5,"options":"CADB"},{"question":3,"options":"CBAD"},{"question":6,"options":"DBAC"},{"question":12,"options":"CBDA"},{"question":9,"options":"DACB"},{"question":10,"options":"ADCB"},{"question":1,"options":"DABC"},{"question":7,"options":"ABCD"}],[{"question":9,"options":"BDCA"},{"question":10,"options":"DBCA"},{"question":12,"options":"BDCA"},{"question":11,"options":"ADBC"},{"question":8,"options":"AB"},{"question":3,"options":"BCAD"},{"question":5,"options":"DBAC"},{"question":4,"options":"ABCD"},{"question":7,"options":"CBAD"},{"question":2,"options":"ABCD"},{"question":6,"options":"CADB"},{"question":1,"options":"ACBD"}],[{"question":5,"options":"ACDB"},{"question":3,"options":"CBDA"},{"question":4,"options":"ABCD"},{"question":1,"options":"CBDA"},{"question":6,"options":"CDAB"},{"question":11,"options":"ABDC"},{"question":12,"options":"DACB"},{"question":7,"options":"ACBD"},{"question":2,"options":"BACD"},{"question":9,"options":"DACB"},{"question":10,"options":"ABDC"},{"question":8,"options":"AB"}],[{"question":2,"options":"ACBD"},{"question":7,"options":"BCAD"},{"question":1,"options":"DBAC"},{"question":8,"options":"AB"},{"question":5,"options":"CBDA"},{"question":3,"options":"CABD"},{"question":4,"options":"ABCD"},{"question":6,"options":"BDCA"},{"question":11,"options":"DCAB"},{"question":9,"options":"CABD"},{"question":10,"options":"BCAD"},{"question":12,"options":"ABDC"}]]}
