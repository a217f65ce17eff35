{"plan":{"fields":[{"id":1,"name":"Paddock","length":600,"width":800,"heading":0,"east":380,"north":600}],"batteries":[{"id":1,"name":"A","minutes":20,"charge":100,"cool_at":0,"landed_at":0},{"id":2,"name":"B","minutes":20,"charge":100,"cool_at":0,"landed_at":0}],"gear":{"airspeed":10,"spacing":40,"reserve":20,"cooling_minutes":15,"charging_minutes":50,"bays":1},"weather":{"wind":{"speed":0,"from":0},"light":{"from":540,"until":900}}},"outing":{"day":{"plan":{"fields":[{"id":1,"name":"Paddock","length":600,"width":800,"heading":0,"east":380,"north":600}],"batteries":[{"id":1,"name":"A","minutes":20,"charge":100,"cool_at":0,"landed_at":0},{"id":2,"name":"B","minutes":20,"charge":100,"cool_at":0,"landed_at":0}],"gear":{"airspeed":10,"spacing":40,"reserve":20,"cooling_minutes":15,"charging_minutes":50,"bays":1},"weather":{"wind":{"speed":0,"from":0},"light":{"from":540,"until":900}}},"now":36000,"packs":[{"charge":20,"place":"shelf","cool_at":36900},{"charge":100,"place":"shelf","cool_at":-1803912300}],"covered":[8],"flights":[{"launch":{"field":0,"battery":0,"at":36000,"sortie":{"course":{"field":{"id":1,"name":"Paddock","length":600,"width":800,"heading":0,"east":380,"north":600},"spacing":40,"first":0,"air":{"airspeed":10,"wind":{"speed":0,"from":0}}},"count":11,"limits":{"charge":100,"reserve":20,"pace":{"minutes":20,"drain":100},"light_left":18000},"route":{"out":60,"strips":750,"home":144},"budget":{"out":5,"strips":63,"home":12,"reserve":20}}},"landed_at":36000,"report":{"finished":8,"charge_left":20,"is_typical":true}}],"charges":[]},"timing":{"real":"2027-03-01T15:00:00.000Z"},"last_step":"the landing","is_over":false}}
