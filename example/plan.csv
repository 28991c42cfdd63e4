zone,sku
aisle-1,beans
aisle-1,coffee
aisle-1,rice
aisle-1,tea
back-room,rice
