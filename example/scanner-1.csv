at,action,zone,sku,quantity
2027-01-04T09:00:00Z,count,aisle-1,,
2027-01-04T09:01:10Z,scan,aisle-1,beans,12
2027-01-04T09:02:30Z,scan,aisle-1,coffee,4
2027-01-04T09:03:05Z,scan,aisle-1,rice,5
2027-01-04T09:04:40Z,scan,aisle-1,tea,30
2027-01-04T09:05:00Z,close,aisle-1,,
