Time zone: America/Chicago

Client: Acme
Rate: 300 dollars
Increment: 6 minutes
Daily cap: 6 hours
Travel: 50 percent

Client: Baker
Rate: 240 dollars
Increment: 15 minutes
Office hours: 8:30 AM to 5 PM
After hours: 150 percent
