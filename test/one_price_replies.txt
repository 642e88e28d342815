agent /auctions/3cf46ed008dce87a116cb5bee7b2d88d {"id":"3cf46ed008dce87a116cb5bee7b2d88d","agent":"agent","stage":"draft","terms":{"title":"Tides","closes_at":"2027-03-02T18:00:00.000Z","currency":"USD","list_price":27.99,"discount_percent":5.00,"territories":[{"name":"US","sales_percent":75,"unsold_value":0.00},{"name":"UK","sales_percent":25,"unsold_value":8000.01}],"statements":[{"date":"2028-03-01","sales_percent":60},{"date":"2029-03-01","sales_percent":40}],"scenarios":[{"name":"quiet","copies":10001,"chance_percent":70},{"name":"hit","copies":100000,"chance_percent":30}]},"publishers":["ash","birch"],"topping":{"publisher":"prior","margin_percent":10.00,"hours":48}}
ash /auctions/802de65ee590dab9ae072f05031edde2 {"id":"802de65ee590dab9ae072f05031edde2","agent":"agent","stage":"open","terms":{"title":"Tides","closes_at":"2027-03-02T18:00:00.000Z","currency":"USD","list_price":27.99,"discount_percent":5.00,"territories":[{"name":"US","sales_percent":75,"unsold_value":0.00},{"name":"UK","sales_percent":25,"unsold_value":8000.01}],"statements":[{"date":"2028-03-01","sales_percent":60},{"date":"2029-03-01","sales_percent":40}],"scenarios":[{"name":"quiet","copies":10001,"chance_percent":70},{"name":"hit","copies":100000,"chance_percent":30}]},"publishers":["ash"],"topping":{"margin_percent":10.00,"hours":48}}
ash /auctions/802de65ee590dab9ae072f05031edde2/offer {"offer":{"advance":50000.00,"installments":[{"date":"2027-03-02","amount":25000.00},{"date":"2028-03-01","amount":25000.00}],"territories":["US"],"royalties":[{"above":0,"percent":10.00}]},"appraisal":{"value":101359.94,"unsold_value":8000.01,"scenarios":[{"scenario":"quiet","royalties_earned":20994.59,"first_royalty_on":null,"income":50000.00,"income_at_closing":48809.52,"value":56809.53},{"scenario":"hit","royalties_earned":209925.00,"first_royalty_on":"2028-03-01","income":209925.00,"income_at_closing":197310.88,"value":205310.89}]}}
birch /auctions/802de65ee590dab9ae072f05031edde2/offer {"offer":{"advance":30000.00,"installments":[{"date":"2027-03-02","amount":30000.00}],"territories":["US","UK"],"royalties":[{"above":0,"percent":10.00},{"above":20000,"percent":15.00}]},"appraisal":{"value":131103.67,"unsold_value":0.00,"scenarios":[{"scenario":"quiet","royalties_earned":27992.79,"first_royalty_on":null,"income":30000.00,"income_at_closing":30000.00,"value":30000.00},{"scenario":"hit","royalties_earned":391860.00,"first_royalty_on":"2028-03-01","income":391860.00,"income_at_closing":367012.24,"value":367012.24}]}}
agent /auctions/07223884cc9d947adcaecdf8665c35ac/comparison {"offers":[{"publisher":"birch","offer":{"advance":30000.00,"installments":[{"date":"2027-03-02","amount":30000.00}],"territories":["US","UK"],"royalties":[{"above":0,"percent":10.00},{"above":20000,"percent":15.00}]},"appraisal":{"value":131103.67,"unsold_value":0.00,"scenarios":[{"scenario":"quiet","royalties_earned":27992.79,"first_royalty_on":null,"income":30000.00,"income_at_closing":30000.00,"value":30000.00},{"scenario":"hit","royalties_earned":391860.00,"first_royalty_on":"2028-03-01","income":391860.00,"income_at_closing":367012.24,"value":367012.24}]}},{"publisher":"ash","offer":{"advance":50000.00,"installments":[{"date":"2027-03-02","amount":25000.00},{"date":"2028-03-01","amount":25000.00}],"territories":["US"],"royalties":[{"above":0,"percent":10.00}]},"appraisal":{"value":101359.94,"unsold_value":8000.01,"scenarios":[{"scenario":"quiet","royalties_earned":20994.59,"first_royalty_on":null,"income":50000.00,"income_at_closing":48809.52,"value":56809.53},{"scenario":"hit","royalties_earned":209925.00,"first_royalty_on":"2028-03-01","income":209925.00,"income_at_closing":197310.88,"value":205310.89}]}}],"lead_by_scenario":[{"scenario":"quiet","copies":10001,"publisher":"ash"},{"scenario":"hit","copies":100000,"publisher":"birch"}],"lead_by_sales":[{"from_copies":0,"through_copies":20793,"publisher":"ash"},{"from_copies":20794,"through_copies":100000,"publisher":"birch"}]}
prior /auctions/07223884cc9d947adcaecdf8665c35ac/topping {"answer":"waiting","until":"2027-03-04T12:00:00.843Z","value_needed":144214.04,"leading":{"offer":{"advance":30000.00,"installments":[{"date":"2027-03-02","amount":30000.00}],"territories":["US","UK"],"royalties":[{"above":0,"percent":10.00},{"above":20000,"percent":15.00}]},"appraisal":{"value":131103.67,"unsold_value":0.00,"scenarios":[{"scenario":"quiet","royalties_earned":27992.79,"first_royalty_on":null,"income":30000.00,"income_at_closing":30000.00,"value":30000.00},{"scenario":"hit","royalties_earned":391860.00,"first_royalty_on":"2028-03-01","income":391860.00,"income_at_closing":367012.24,"value":367012.24}]}}}
prior /auctions/b823a71f2ec5f7b284fb34f5d5ece818/topping {"answer":"failed","until":"2027-03-04T12:00:00.847Z","value_needed":144214.04,"leading":{"offer":{"advance":30000.00,"installments":[{"date":"2027-03-02","amount":30000.00}],"territories":["US","UK"],"royalties":[{"above":0,"percent":10.00},{"above":20000,"percent":15.00}]},"appraisal":{"value":131103.67,"unsold_value":0.00,"scenarios":[{"scenario":"quiet","royalties_earned":27992.79,"first_royalty_on":null,"income":30000.00,"income_at_closing":30000.00,"value":30000.00},{"scenario":"hit","royalties_earned":391860.00,"first_royalty_on":"2028-03-01","income":391860.00,"income_at_closing":367012.24,"value":367012.24}]}},"topping":{"offer":{"advance":50000.00,"installments":[{"date":"2027-03-02","amount":25000.00},{"date":"2028-03-01","amount":25000.00}],"territories":["US"],"royalties":[{"above":0,"percent":10.00}]},"appraisal":{"value":101359.94,"unsold_value":8000.01,"scenarios":[{"scenario":"quiet","royalties_earned":20994.59,"first_royalty_on":null,"income":50000.00,"income_at_closing":48809.52,"value":56809.53},{"scenario":"hit","royalties_earned":209925.00,"first_royalty_on":"2028-03-01","income":209925.00,"income_at_closing":197310.88,"value":205310.89}]}}}
birch /auctions/b823a71f2ec5f7b284fb34f5d5ece818 {"id":"b823a71f2ec5f7b284fb34f5d5ece818","agent":"agent","stage":"sold","terms":{"title":"Tides","closes_at":"2027-03-02T12:00:00.000Z","currency":"USD","list_price":27.99,"discount_percent":5.00,"territories":[{"name":"US","sales_percent":75,"unsold_value":0.00},{"name":"UK","sales_percent":25,"unsold_value":8000.01}],"statements":[{"date":"2028-03-01","sales_percent":60},{"date":"2029-03-01","sales_percent":40}],"scenarios":[{"name":"quiet","copies":10001,"chance_percent":70},{"name":"hit","copies":100000,"chance_percent":30}]},"publishers":["birch"],"topping":{"margin_percent":10.00,"hours":48},"winner":"birch"}
