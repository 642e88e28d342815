agent /auctions/6dcef0fd164d99e37d75c01ed0281f48 {"id":"6dcef0fd164d99e37d75c01ed0281f48","agent":"agent","stage":"open","terms":{"title":"Tides","closes_at":"2027-03-02T12:00:00.000Z","currency":"USD","list_price":20.00,"discount_percent":0.00,"territories":[{"name":"US","sales_percent":100,"unsold_value":0.00}],"statements":[{"date":"2028-03-01","sales_percent":100}],"scenarios":[{"name":"only","copies":10000,"chance_percent":100}]},"publishers":["ash","birch","cedar"],"topping":{"publisher":"prior","margin_percent":10.00,"hours":48}}
ash /auctions/6dcef0fd164d99e37d75c01ed0281f48 {"id":"6dcef0fd164d99e37d75c01ed0281f48","agent":"agent","stage":"open","terms":{"title":"Tides","closes_at":"2027-03-02T12:00:00.000Z","currency":"USD","list_price":20.00,"discount_percent":0.00,"territories":[{"name":"US","sales_percent":100,"unsold_value":0.00}],"statements":[{"date":"2028-03-01","sales_percent":100}],"scenarios":[{"name":"only","copies":10000,"chance_percent":100}]},"publishers":["ash"],"topping":{"margin_percent":10.00,"hours":48}}
prior /auctions/6dcef0fd164d99e37d75c01ed0281f48 {"id":"6dcef0fd164d99e37d75c01ed0281f48","agent":"agent","stage":"open","terms":{"title":"Tides","closes_at":"2027-03-02T12:00:00.000Z","currency":"USD","list_price":20.00,"discount_percent":0.00,"territories":[{"name":"US","sales_percent":100,"unsold_value":0.00}],"statements":[{"date":"2028-03-01","sales_percent":100}],"scenarios":[{"name":"only","copies":10000,"chance_percent":100}]},"publishers":[],"topping":{"publisher":"prior","margin_percent":10.00,"hours":48}}
ash /auctions/6dcef0fd164d99e37d75c01ed0281f48/offer {"offer":{"advance":30000.00,"installments":[{"date":"2027-05-01","amount":30000.00}],"territories":["US"],"royalties":[{"above":0,"percent":10.00}]},"appraisal":{"value":30000.00,"unsold_value":0.00,"scenarios":[{"scenario":"only","royalties_earned":20000.00,"first_royalty_on":null,"income":30000.00,"income_at_closing":30000.00,"value":30000.00}]}}
agent /auctions {"auctions":[{"id":"6dcef0fd164d99e37d75c01ed0281f48","agent":"agent","stage":"open","title":"Tides","closes_at":"2027-03-02T12:00:00.000Z"}]}
ash /auctions {"auctions":[{"id":"6dcef0fd164d99e37d75c01ed0281f48","agent":"agent","stage":"open","title":"Tides","closes_at":"2027-03-02T12:00:00.000Z"}]}
