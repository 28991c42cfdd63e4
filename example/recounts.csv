at,action,zone,sku,quantity
2027-01-04T16:00:00Z,recount,aisle-1,,
2027-01-04T16:01:00Z,scan,aisle-1,coffee,37
2027-01-04T16:02:00Z,scan,aisle-1,rice,3
2027-01-04T16:02:10Z,close,aisle-1,,
2027-01-04T16:04:00Z,recount,back-room,,
2027-01-04T16:04:30Z,scan,back-room,rice,20
2027-01-04T16:04:40Z,close,back-room,,
