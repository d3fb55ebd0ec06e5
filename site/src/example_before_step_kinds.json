{"lesson":{"title":"Friday pastry class","opens":480,"closes":750},"ovens":[{"model":{"name":"Deck","shelves":3,"has_steam":true,"heats":6,"cools":3},"rounds":[{"load":[{"shelf":0,"tray":{"id":1,"student":"Amara","pastry":"baguettes","picture":"baguette","needs":{"coolest":230,"hottest":250,"steam":"needed","minutes":22,"closed_minutes":10},"ready":{"from":620,"until":640},"steps":[{"name":"Mix and knead","minutes":20},{"name":"First rise","minutes":60},{"name":"Shape","minutes":15},{"name":"Final proof","minutes":40}]}},{"shelf":1,"tray":{"id":2,"student":"Bruno","pastry":"baguettes","picture":"baguette","needs":{"coolest":230,"hottest":250,"steam":"needed","minutes":22,"closed_minutes":10},"ready":{"from":625,"until":645},"steps":[{"name":"Mix and knead","minutes":20},{"name":"First rise","minutes":60},{"name":"Shape","minutes":15},{"name":"Final proof","minutes":40}]}},{"shelf":2,"tray":{"id":3,"student":"Chloé","pastry":"country loaf","picture":"loaf","needs":{"coolest":225,"hottest":245,"steam":"needed","minutes":38,"closed_minutes":20},"ready":{"from":635,"until":660},"steps":[{"name":"Mix and knead","minutes":20},{"name":"First rise","minutes":80},{"name":"Shape","minutes":10},{"name":"Final proof","minutes":45}]}}],"loading":"together"},{"load":[{"shelf":0,"tray":{"id":4,"student":"Dev","pastry":"croissants","picture":"croissant","needs":{"coolest":190,"hottest":205,"steam":"either","minutes":18,"closed_minutes":10},"ready":{"from":665,"until":685},"steps":[{"name":"Mix","minutes":15},{"name":"Chill","minutes":30},{"name":"Laminate","minutes":50},{"name":"Shape","minutes":15},{"name":"Proof","minutes":75}]}},{"shelf":1,"tray":{"id":5,"student":"Elif","pastry":"croissants","picture":"croissant","needs":{"coolest":190,"hottest":205,"steam":"either","minutes":18,"closed_minutes":10},"ready":{"from":675,"until":695},"steps":[{"name":"Mix","minutes":15},{"name":"Chill","minutes":30},{"name":"Laminate","minutes":50},{"name":"Shape","minutes":15},{"name":"Proof","minutes":75}]}}],"loading":"together"}]},{"model":{"name":"Combi","shelves":3,"has_steam":true,"heats":12,"cools":6},"rounds":[{"load":[{"shelf":0,"tray":{"id":6,"student":"Farid","pastry":"éclairs","picture":"eclair","needs":{"coolest":180,"hottest":200,"steam":"dry","minutes":32,"closed_minutes":25},"ready":{"from":570,"until":600},"steps":[{"name":"Cook the panade","minutes":15},{"name":"Beat in the eggs","minutes":10},{"name":"Pipe","minutes":15}]}},{"shelf":1,"tray":{"id":7,"student":"Greta","pastry":"madeleines","picture":"madeleine","needs":{"coolest":190,"hottest":210,"steam":"dry","minutes":11,"closed_minutes":6},"ready":{"from":565,"until":605},"steps":[{"name":"Mix the batter","minutes":15},{"name":"Chill","minutes":60},{"name":"Fill the molds","minutes":5}]}}],"loading":"together"},{"load":[{"shelf":0,"tray":{"id":8,"student":"Hana","pastry":"brioche","picture":"brioche","needs":{"coolest":170,"hottest":190,"steam":"either","minutes":28,"closed_minutes":10},"ready":{"from":640,"until":665},"steps":[{"name":"Mix in the butter","minutes":25},{"name":"First rise","minutes":60},{"name":"Shape","minutes":15},{"name":"Proof","minutes":50}]}},{"shelf":1,"tray":{"id":9,"student":"Ivo","pastry":"cinnamon swirls","picture":"swirl","needs":{"coolest":180,"hottest":195,"steam":"either","minutes":20,"closed_minutes":0},"ready":{"from":630,"until":655},"steps":[{"name":"Mix and knead","minutes":20},{"name":"First rise","minutes":50},{"name":"Fill and roll","minutes":15},{"name":"Proof","minutes":35}]}}],"loading":"together"}]},{"model":{"name":"Convection","shelves":3,"has_steam":false,"heats":8,"cools":4},"rounds":[{"load":[{"shelf":0,"tray":{"id":10,"student":"Jun","pastry":"macarons","picture":"macaron","needs":{"coolest":145,"hottest":155,"steam":"dry","minutes":16,"closed_minutes":8},"ready":{"from":560,"until":580},"steps":[{"name":"Whip the meringue","minutes":15},{"name":"Fold","minutes":15},{"name":"Pipe","minutes":10},{"name":"Let skins form","minutes":35}]}},{"shelf":1,"tray":{"id":11,"student":"Kofi","pastry":"macarons","picture":"macaron","needs":{"coolest":145,"hottest":155,"steam":"dry","minutes":16,"closed_minutes":8},"ready":{"from":565,"until":585},"steps":[{"name":"Whip the meringue","minutes":15},{"name":"Fold","minutes":15},{"name":"Pipe","minutes":10},{"name":"Let skins form","minutes":35}]}}],"loading":"together"},{"load":[{"shelf":0,"tray":{"id":12,"student":"Léa","pastry":"lemon tart","picture":"tart","needs":{"coolest":165,"hottest":185,"steam":"dry","minutes":25,"closed_minutes":0},"ready":{"from":600,"until":660},"steps":[{"name":"Mix the pastry","minutes":15},{"name":"Chill","minutes":45},{"name":"Line the tin","minutes":15},{"name":"Cook the curd","minutes":15}]}},{"shelf":1,"tray":{"id":13,"student":"Mateo","pastry":"éclairs","picture":"eclair","needs":{"coolest":180,"hottest":200,"steam":"dry","minutes":32,"closed_minutes":25},"ready":{"from":595,"until":625},"steps":[{"name":"Cook the panade","minutes":15},{"name":"Beat in the eggs","minutes":10},{"name":"Pipe","minutes":15}]}}],"loading":"together"}]}],"bench":[{"id":14,"student":"Noor","pastry":"soufflés","picture":"souffle","needs":{"coolest":185,"hottest":200,"steam":"dry","minutes":14,"closed_minutes":14},"ready":{"from":660,"until":665},"steps":[{"name":"Cook the base","minutes":20},{"name":"Cool","minutes":15},{"name":"Whip and fold","minutes":10}]},{"id":15,"student":"Oskar","pastry":"cinnamon swirls","picture":"swirl","needs":{"coolest":180,"hottest":195,"steam":"either","minutes":20,"closed_minutes":0},"ready":{"from":635,"until":660},"steps":[{"name":"Mix and knead","minutes":20},{"name":"First rise","minutes":50},{"name":"Fill and roll","minutes":15},{"name":"Proof","minutes":35}]},{"id":16,"student":"Priya","pastry":"baguettes","picture":"baguette","needs":{"coolest":230,"hottest":250,"steam":"needed","minutes":22,"closed_minutes":10},"ready":{"from":680,"until":700},"steps":[{"name":"Mix and knead","minutes":20},{"name":"First rise","minutes":60},{"name":"Shape","minutes":15},{"name":"Final proof","minutes":40}]}]}
