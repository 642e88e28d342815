ash /auctions/abd6199d74cd017905508be472af42e7/offer {"offer":{"advance":30000.00,"installments":[{"date":"2027-03-02","amount":30000.00}],"territories":["World"],"royalties":[{"above":0,"percent":10.00}]},"appraisal":{"value":191904.76,"unsold_value":0.00,"scenarios":[{"scenario":"only","royalties_earned":200000.00,"first_royalty_on":"2028-03-01","income":200000.00,"income_at_closing":191904.76,"value":191904.76}]}}
birch /auctions/abd6199d74cd017905508be472af42e7/offer {"offer":{"advance":30000000.00,"installments":[{"date":"2127-02-06","amount":30000000.00}],"territories":["World"],"royalties":[{"above":0,"percent":0.00}]},"appraisal":{"value":228134.69,"unsold_value":0.00,"scenarios":[{"scenario":"only","royalties_earned":0.00,"first_royalty_on":null,"income":30000000.00,"income_at_closing":228134.69,"value":228134.69}]}}
ash /auctions/9b933d6872461efdb2850edbd9bc4503 {"id":"9b933d6872461efdb2850edbd9bc4503","agent":"agent","stage":"open","terms":{"title":"Tides","closes_at":"2028-03-07T09:00:00.000Z","currency":"USD","list_price":20.00,"discount_percent":0.00,"territories":[{"name":"World","sales_percent":100,"unsold_value":0.00}],"statements":[{"date":"2029-03-07","sales_percent":100}],"scenarios":[{"name":"only","copies":1000,"chance_percent":100}]},"publishers":["ash"],"topping":{"margin_percent":10.00,"hours":48}}
agent /auctions/b823a71f2ec5f7b284fb34f5d5ece818 {"id":"b823a71f2ec5f7b284fb34f5d5ece818","agent":"agent","stage":"sold","terms":{"title":"Tides","closes_at":"2027-03-01T09:00:10.000Z","currency":"USD","list_price":20.00,"discount_percent":5.00,"territories":[{"name":"World","sales_percent":100,"unsold_value":0.00}],"statements":[{"date":"2028-02-29","sales_percent":100}],"scenarios":[{"name":"only","copies":100000,"chance_percent":100}]},"publishers":["ash","birch"],"topping":{"publisher":"prior","margin_percent":10.00,"hours":48},"winner":"prior"}
agent /auctions/b823a71f2ec5f7b284fb34f5d5ece818/topping {"answer":"succeeded","until":"2027-03-03T09:00:10.010Z","value_needed":211095.24,"leading":{"offer":{"advance":30000.00,"installments":[{"date":"2027-03-01","amount":30000.00}],"territories":["World"],"royalties":[{"above":0,"percent":10.00}]},"appraisal":{"value":191904.76,"unsold_value":0.00,"scenarios":[{"scenario":"only","royalties_earned":200000.00,"first_royalty_on":"2028-02-29","income":200000.00,"income_at_closing":191904.76,"value":191904.76}]}},"topping":{"offer":{"advance":30000000.00,"installments":[{"date":"2127-02-05","amount":30000000.00}],"territories":["World"],"royalties":[{"above":0,"percent":0.00}]},"appraisal":{"value":228134.69,"unsold_value":0.00,"scenarios":[{"scenario":"only","royalties_earned":0.00,"first_royalty_on":null,"income":30000000.00,"income_at_closing":228134.69,"value":228134.69}]}}}
