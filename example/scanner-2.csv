at,action,zone,sku,quantity
2027-01-04T11:00:00Z,count,back-room,,
2027-01-04T11:01:00Z,scan,back-room,rice,20
2027-01-04T11:02:00Z,close,back-room,,
