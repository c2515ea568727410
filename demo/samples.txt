employee   age=41 invited=0 via_sso=1 risk=10 on_vpn=1 new_device=0 smartphone=1
teenager   age=15 invited=1 via_sso=0 risk=38 on_vpn=0 new_device=1 smartphone=1
traveler   age=67 invited=1 via_sso=0 risk=40 on_vpn=1 new_device=1 smartphone=0
