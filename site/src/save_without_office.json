{"seed":6,"offers":[{"sponsor":"Alder & Finch","cap":1200000,"opens":0,"closes":1080,"terms":{"matching":{"rate":"half","audience":"everyone","smallest_gift":0,"most_per_gift":25000}}},{"sponsor":"Okafor Family Fund","cap":1600000,"opens":0,"closes":420,"terms":{"matching":{"rate":"double","audience":"first_time","smallest_gift":0}}},{"sponsor":"Tidewater Bank","cap":1500000,"opens":360,"closes":420,"terms":{"matching":{"rate":"even","audience":"everyone","smallest_gift":0,"most_per_gift":100000}}},{"sponsor":"Marlowe Trust","cap":1800000,"opens":780,"closes":900,"terms":{"matching":{"rate":"even","audience":"returning","smallest_gift":10000,"most_per_gift":200000}}},{"sponsor":"The Board","cap":2000000,"opens":0,"closes":840,"terms":{"bonus":500}}],"turns":[{"minute":0,"move":{"extend":2}},{"minute":0,"move":{"book":{"appeal":"social","minute":360}}},{"minute":0,"move":{"publish":{"topic":{"match_left":0},"figure":1200000}}},{"minute":420,"move":{"publish":{"topic":"raised","figure":2500000}}},{"minute":420,"move":{"fail_gift":119}}],"now":540}
