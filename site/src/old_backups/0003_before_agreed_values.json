{"name":"14 Juniper Street","currency":"usd","is_example":true,"people":[{"name":"Maya","stay":{"moved_in":"2024-03-01"},"is_archived":false},{"name":"Theo","stay":{"moved_in":"2024-03-01","moved_out":"2026-12-01"},"is_archived":false},{"name":"Priya","stay":{"moved_in":"2024-03-01","moved_out":"2025-09-01"},"is_archived":false},{"name":"Jonas","stay":{"moved_in":"2025-09-01","moved_out":"2027-03-01"},"is_archived":false},{"name":"Noor","stay":{"moved_in":"2027-01-01"},"is_archived":false}],"items":[[0,{"name":"Sofa","kind":"sofa","since":"2024-03-01","tenure":{"shared":{"price":126000,"rate":15,"paid_by":{"parts":[[0,240240000],[1,240240000],[2,240240000]]},"shares":{"parts":[[0,240240000],[1,240240000],[2,240240000]]}}}}],[1,{"name":"Fridge","kind":"fridge","since":"2024-03-01","tenure":{"shared":{"price":72000,"rate":10,"paid_by":{"parts":[[0,240240000],[1,240240000],[2,240240000]]},"shares":{"parts":[[0,720720000]]}}}}],[2,{"name":"TV","kind":"television","since":"2024-09-01","tenure":{"shared":{"price":60000,"rate":20,"paid_by":{"parts":[[1,540540000],[2,180180000]]},"shares":{"parts":[[0,720720000]]}}}}],[3,{"name":"Oak table","kind":"dining_table","since":"2024-09-01","tenure":{"shared":{"price":40000,"rate":10,"paid_by":{"parts":[[0,540540000],[2,180180000]]},"shares":{"parts":[[0,720720000]]}}}}],[4,{"name":"Wool rug","kind":"rug","since":"2024-12-01","tenure":{"lent":{"outsider":"Maya's aunt"}}}],[5,{"name":"Reading chair","kind":"chair","since":"2025-09-01","tenure":{"lent":{"roommate":3}},"left_on":"2027-03-01"}],[6,{"name":"Washing machine","kind":"washer","since":"2025-12-01","tenure":{"shared":{"price":60000,"rate":12,"paid_by":{"parts":[[0,240240000],[1,240240000],[3,240240000]]},"shares":{"parts":[[0,720720000]]}}}}],[7,{"name":"Speaker","kind":"speaker","since":"2026-03-01","tenure":{"shared":{"price":24000,"rate":20,"paid_by":{"parts":[[0,240240000],[1,240240000],[3,240240000]]},"shares":{"parts":[[0,240240000],[1,240240000],[3,240240000]]}}},"left_on":"2026-12-01"}],[8,{"name":"Espresso machine","kind":"coffee","since":"2026-06-01","tenure":{"shared":{"price":48000,"rate":20,"paid_by":{"parts":[[0,180180000],[3,540540000]]},"shares":{"parts":[[0,720720000]]}}}}],[9,{"name":"Monstera","kind":"plant","since":"2027-02-01","tenure":{"shared":{"price":4500,"rate":0,"paid_by":{"parts":[[0,240240000],[3,240240000],[4,240240000]]},"shares":{"parts":[[0,360360000],[4,360360000]]}}}}],[10,{"name":"Floor lamp","kind":"lamp","since":"2027-02-01","tenure":{"shared":{"price":12000,"rate":15,"paid_by":{"parts":[[3,360360000],[4,360360000]]},"shares":{"parts":[[4,720720000]]}}}}]],"settlements":[{"occasion":{"move_out":[2,null]},"day":"2025-09-01","lines":[{"id":1,"before":{"name":"Fridge","kind":"fridge","since":"2024-03-01","tenure":{"shared":{"price":72000,"rate":10,"paid_by":{"parts":[[0,240240000],[1,240240000],[2,240240000]]},"shares":{"parts":[[0,240240000],[1,240240000],[2,240240000]]}}}},"deal":{"buyout":[2,[0,1]]},"debts":[{"from":0,"to":2,"amount":10200},{"from":1,"to":2,"amount":10200}]},{"id":2,"before":{"name":"TV","kind":"television","since":"2024-09-01","tenure":{"shared":{"price":60000,"rate":20,"paid_by":{"parts":[[1,540540000],[2,180180000]]},"shares":{"parts":[[1,540540000],[2,180180000]]}}}},"deal":{"buyout":[2,[1]]},"debts":[{"from":1,"to":2,"amount":12000}]},{"id":3,"before":{"name":"Oak table","kind":"dining_table","since":"2024-09-01","tenure":{"shared":{"price":40000,"rate":10,"paid_by":{"parts":[[0,540540000],[2,180180000]]},"shares":{"parts":[[0,540540000],[2,180180000]]}}}},"deal":{"buyout":[2,[0]]},"debts":[{"from":0,"to":2,"amount":9000}]}],"payments":[{"from":1,"to":2,"amount":22200},{"from":0,"to":2,"amount":19200}],"paid":[0,1],"packed":[]},{"occasion":{"buy_in":3},"day":"2025-09-01","lines":[{"id":1,"before":{"name":"Fridge","kind":"fridge","since":"2024-03-01","tenure":{"shared":{"price":72000,"rate":10,"paid_by":{"parts":[[0,240240000],[1,240240000],[2,240240000]]},"shares":{"parts":[[0,360360000],[1,360360000]]}}}},"deal":{"buy_in":3},"debts":[{"from":3,"to":0,"amount":10200},{"from":3,"to":1,"amount":10200}]},{"id":2,"before":{"name":"TV","kind":"television","since":"2024-09-01","tenure":{"shared":{"price":60000,"rate":20,"paid_by":{"parts":[[1,540540000],[2,180180000]]},"shares":{"parts":[[1,720720000]]}}}},"deal":{"buy_in":3},"debts":[{"from":3,"to":1,"amount":24000}]},{"id":3,"before":{"name":"Oak table","kind":"dining_table","since":"2024-09-01","tenure":{"shared":{"price":40000,"rate":10,"paid_by":{"parts":[[0,540540000],[2,180180000]]},"shares":{"parts":[[0,720720000]]}}}},"deal":{"buy_in":3},"debts":[{"from":3,"to":0,"amount":18000}]}],"payments":[{"from":3,"to":1,"amount":34200},{"from":3,"to":0,"amount":28200}],"paid":[0,1],"packed":[]},{"occasion":{"move_out":[1,null]},"day":"2026-12-01","lines":[{"id":1,"before":{"name":"Fridge","kind":"fridge","since":"2024-03-01","tenure":{"shared":{"price":72000,"rate":10,"paid_by":{"parts":[[0,240240000],[1,240240000],[2,240240000]]},"shares":{"parts":[[0,240240000],[1,240240000],[3,240240000]]}}}},"deal":{"buyout":[1,[0,3]]},"debts":[{"from":0,"to":1,"amount":8700},{"from":3,"to":1,"amount":8700}]},{"id":2,"before":{"name":"TV","kind":"television","since":"2024-09-01","tenure":{"shared":{"price":60000,"rate":20,"paid_by":{"parts":[[1,540540000],[2,180180000]]},"shares":{"parts":[[1,360360000],[3,360360000]]}}}},"deal":{"buyout":[1,[0]]},"debts":[{"from":0,"to":1,"amount":16500}]},{"id":6,"before":{"name":"Washing machine","kind":"washer","since":"2025-12-01","tenure":{"shared":{"price":60000,"rate":12,"paid_by":{"parts":[[0,240240000],[1,240240000],[3,240240000]]},"shares":{"parts":[[0,240240000],[1,240240000],[3,240240000]]}}}},"deal":{"buyout":[1,[0,3]]},"debts":[{"from":0,"to":1,"amount":8800},{"from":3,"to":1,"amount":8800}]},{"id":7,"before":{"name":"Speaker","kind":"speaker","since":"2026-03-01","tenure":{"shared":{"price":24000,"rate":20,"paid_by":{"parts":[[0,240240000],[1,240240000],[3,240240000]]},"shares":{"parts":[[0,240240000],[1,240240000],[3,240240000]]}}}},"deal":{"taken":1},"debts":[{"from":1,"to":0,"amount":6800},{"from":1,"to":3,"amount":6800}]}],"payments":[{"from":0,"to":1,"amount":27200},{"from":3,"to":1,"amount":10700}],"parts":[[],[{"amount":4000,"day":"2027-03-01"}]],"paid":[0],"packed":[7]},{"occasion":{"move_out":[3,null]},"day":"2027-03-01","lines":[{"id":1,"before":{"name":"Fridge","kind":"fridge","since":"2024-03-01","tenure":{"shared":{"price":72000,"rate":10,"paid_by":{"parts":[[0,240240000],[1,240240000],[2,240240000]]},"shares":{"parts":[[0,360360000],[3,360360000]]}}}},"deal":{"buyout":[3,[0]]},"debts":[{"from":0,"to":3,"amount":25200}]},{"id":2,"before":{"name":"TV","kind":"television","since":"2024-09-01","tenure":{"shared":{"price":60000,"rate":20,"paid_by":{"parts":[[1,540540000],[2,180180000]]},"shares":{"parts":[[3,360360000],[0,360360000]]}}}},"deal":{"buyout":[3,[0]]},"debts":[{"from":0,"to":3,"amount":15000}]},{"id":3,"before":{"name":"Oak table","kind":"dining_table","since":"2024-09-01","tenure":{"shared":{"price":40000,"rate":10,"paid_by":{"parts":[[0,540540000],[2,180180000]]},"shares":{"parts":[[0,360360000],[3,360360000]]}}}},"deal":{"buyout":[3,[0]]},"debts":[{"from":0,"to":3,"amount":15000}]},{"id":6,"before":{"name":"Washing machine","kind":"washer","since":"2025-12-01","tenure":{"shared":{"price":60000,"rate":12,"paid_by":{"parts":[[0,240240000],[1,240240000],[3,240240000]]},"shares":{"parts":[[0,360360000],[3,360360000]]}}}},"deal":{"buyout":[3,[0]]},"debts":[{"from":0,"to":3,"amount":25500}]},{"id":8,"before":{"name":"Espresso machine","kind":"coffee","since":"2026-06-01","tenure":{"shared":{"price":48000,"rate":20,"paid_by":{"parts":[[0,180180000],[3,540540000]]},"shares":{"parts":[[0,180180000],[3,540540000]]}}}},"deal":{"buyout":[3,[0]]},"debts":[{"from":0,"to":3,"amount":30600}]},{"id":9,"before":{"name":"Monstera","kind":"plant","since":"2027-02-01","tenure":{"shared":{"price":4500,"rate":0,"paid_by":{"parts":[[0,240240000],[3,240240000],[4,240240000]]},"shares":{"parts":[[0,240240000],[3,240240000],[4,240240000]]}}}},"deal":{"buyout":[3,[0,4]]},"debts":[{"from":0,"to":3,"amount":750},{"from":4,"to":3,"amount":750}]},{"id":10,"before":{"name":"Floor lamp","kind":"lamp","since":"2027-02-01","tenure":{"shared":{"price":12000,"rate":15,"paid_by":{"parts":[[3,360360000],[4,360360000]]},"shares":{"parts":[[3,360360000],[4,360360000]]}}}},"deal":{"buyout":[3,[4]]},"debts":[{"from":4,"to":3,"amount":5925}]},{"id":5,"before":{"name":"Reading chair","kind":"chair","since":"2025-09-01","tenure":{"lent":{"roommate":3}}},"deal":"returned","debts":[]}],"payments":[{"from":0,"to":3,"amount":112050},{"from":4,"to":3,"amount":6675}],"paid":[],"packed":[]},{"occasion":{"combination":[{"id":{"settlement":2,"position":1},"rest":{"from":3,"to":1,"amount":6700}},{"id":{"settlement":3,"position":0},"rest":{"from":0,"to":3,"amount":112050}},{"id":{"settlement":3,"position":1},"rest":{"from":4,"to":3,"amount":6675}}]},"day":"2027-03-01","lines":[],"payments":[{"from":0,"to":3,"amount":112025},{"from":4,"to":1,"amount":6675},{"from":0,"to":1,"amount":25}],"paid":[],"packed":[]}],"items_added":11}