{"answers":{"entries":[["role","account_manager"],["workplace","hybrid"],["pay_method","deposit"],["legal_name","Maya Okafor"],["start_date","January 11, 2027"],["manager","Tomas Lindqvist"],["address","418 Alder Street, Portland, OR 97214"],["phone","(503) 555-0142"],["email","maya@example.com"],["birth_date","March 14, 1996"],["tax_number","000-12-3456"],["filing_status","single"],["dependents","0"],["extra_withholding","$25.00"],["bank","Cascade Credit Union"],["account_type","checking"],["routing_number","123456780"],["account_number","00482913"],["contact_name","Ada Okafor"],["contact_relationship","sister"],["contact_phone","(971) 555-0177"],["prior_work","none"],["shoe_size","8.5"],["license_number","A123456"],["license_state","Oregon"],["license_expiry","March 14, 2032"],["workspace","spare room"]]},"signatures":[["offer",{"name":"Maya Okafor","signed_at":"2027-03-01T09:00:00.000252Z","wording":{"title":"Offer Acceptance","sections":[{"heading":"The job","body":"I, Maya Okafor, of 418 Alder Street, Portland, OR 97214, accept the position of Wholesale Account Manager at Larkspur Coffee Roasters, starting on January 11, 2027."},{"heading":"Where","body":"I will work at the roastery and from home, and report to Tomas Lindqvist."},{"heading":"Pay","body":"I will be paid $76,000 a year, before tax, on the 5th and the 20th of each month."},{"heading":"First review","body":"My manager and I will talk over how things are going by April 11, 2027, which is 90 days after I start."},{"heading":"Leaving","body":"Larkspur or I may end my employment at any time. We will each try to give two weeks' notice."}]}}],["emergency",{"name":"Maya Okafor","signed_at":"2027-03-01T09:00:00.000252Z","wording":{"title":"Emergency Contact Form","sections":[{"heading":"About me","body":"I am Maya Okafor, born on March 14, 1996. I live at 418 Alder Street, Portland, OR 97214, and can be reached at (503) 555-0142 or maya@example.com."},{"heading":"Who to call","body":"If I am hurt or taken ill at work, please call Ada Okafor, my sister, at (971) 555-0177."},{"heading":"Consent","body":"Larkspur may tell that person where I am, and may give these details to emergency services. I will keep them up to date."}]}}],["tax",{"name":"Maya Okafor","signed_at":"2027-03-01T09:00:00.000252Z","wording":{"title":"Tax Withholding","sections":[{"heading":"Taxpayer","body":"I am Maya Okafor, of 418 Alder Street, Portland, OR 97214. I was born on March 14, 1996, and my Social Security number is 000-12-3456."},{"heading":"Status","body":"My filing status is single. The number of dependents that I claim is 0."},{"heading":"Extra","body":"Beyond what the law requires, withhold $25.00 from each paycheck."},{"heading":"Declaration","body":"These statements are true and complete, to the best of my knowledge. They hold until I sign a new certificate."}]}}],["payroll",{"name":"Maya Okafor","signed_at":"2027-03-01T09:00:00.000252Z","wording":{"title":"Pay Authorization","sections":[{"heading":"Method","body":"I, Maya Okafor, ask Larkspur Coffee Roasters to pay my wages by direct deposit."},{"heading":"Account","body":"Pay them into my checking account at Cascade Credit Union, with routing number 123456780 and account number 00482913. Larkspur may reverse a deposit that it made by mistake."},{"heading":"First payday","body":"My first payday is January 20, 2027. Send each pay statement to maya@example.com."},{"heading":"Changes","body":"This holds until I replace it, at least five working days before a payday."}]}}],["secrets",{"name":"Maya Okafor","signed_at":"2027-03-01T09:00:00.000252Z","wording":{"title":"Confidentiality Agreement","sections":[{"heading":"Trust","body":"As Larkspur's Wholesale Account Manager, I, Maya Okafor, will see things that aren't public, such as roast profiles, prices and customers' details."},{"heading":"My promise","body":"From January 11, 2027, I will use them only for my job. I will share them with nobody outside the company, even after I leave."},{"heading":"Inventions","body":"What I create for my job belongs to Larkspur. This earlier work of mine is excluded: none."},{"heading":"My rights","body":"Nothing here stops me from discussing my pay or working conditions, or from reporting wrongdoing."}]}}],["safety",{"name":"Maya Okafor","signed_at":"2027-03-01T09:00:00.000252Z","wording":{"title":"Roastery Safety Rules","sections":[{"heading":"Induction","body":"I, Maya Okafor, will work at the roastery and from home. Before I use any machine, Tomas Lindqvist will show me the exits, the gas shutoff and the first aid station."},{"heading":"On the floor","body":"I will wear hearing protection near the grinders, and the safety shoes that Larkspur provides in US size 8.5. I will never leave a hot roaster alone, or lift a full sack by myself."},{"heading":"If I'm hurt","body":"I will report any injury or near miss on the same day. The shift lead may call Ada Okafor at (971) 555-0177."}]}}],["vehicle",{"name":"Maya Okafor","signed_at":"2027-03-01T09:00:00.000252Z","wording":{"title":"Vehicle Use Agreement","sections":[{"heading":"Driver","body":"I, Maya Okafor, born on March 14, 1996, will drive a company van in my work as Wholesale Account Manager."},{"heading":"License","body":"I hold driver's license A123456, issued by Oregon and valid until March 14, 2032. Larkspur may check my driving record once a year."},{"heading":"On the road","body":"Dispatch can reach me at (503) 555-0142, and I will pull over before I answer. I will tell Tomas Lindqvist about any accident or ticket within a day."}]}}],["remote",{"name":"Maya Okafor","signed_at":"2027-03-01T09:00:00.000252Z","wording":{"title":"Remote Work Agreement","sections":[{"heading":"Arrangement","body":"I, Maya Okafor, will work at the roastery and from home, beginning on January 11, 2027."},{"heading":"Workspace","body":"My home workspace is the spare room at 418 Alder Street, Portland, OR 97214. I will keep it safe, and private enough for company calls."},{"heading":"Equipment","body":"Larkspur will lend me a laptop, a monitor and a headset, which I will return when I leave."},{"heading":"In touch","body":"On working days, Tomas Lindqvist can reach me at (503) 555-0142 from 10 a.m. to 3 p.m."}]}}]],"made_up":["role","workplace","pay_method","legal_name","start_date","manager","address","phone","email","birth_date","tax_number","filing_status","dependents","extra_withholding","bank","account_type","routing_number","account_number","contact_name","contact_relationship","contact_phone","prior_work","shoe_size","license_number","license_state","license_expiry","workspace"],"records":[["payroll",{"delivery":{"copies":[{"document":"offer","signature":{"name":"Maya Okafor","signed_at":"2027-03-01T09:00:00.000252Z","wording":{"title":"Offer Acceptance","sections":[{"heading":"The job","body":"I, Maya Okafor, of 418 Alder Street, Portland, OR 97214, accept the position of Wholesale Account Manager at Larkspur Coffee Roasters, starting on January 11, 2027."},{"heading":"Where","body":"I will work at the roastery and from home, and report to Tomas Lindqvist."},{"heading":"Pay","body":"I will be paid $76,000 a year, before tax, on the 5th and the 20th of each month."},{"heading":"First review","body":"My manager and I will talk over how things are going by April 11, 2027, which is 90 days after I start."},{"heading":"Leaving","body":"Larkspur or I may end my employment at any time. We will each try to give two weeks' notice."}]}}},{"document":"tax","signature":{"name":"Maya Okafor","signed_at":"2027-03-01T09:00:00.000252Z","wording":{"title":"Tax Withholding","sections":[{"heading":"Taxpayer","body":"I am Maya Okafor, of 418 Alder Street, Portland, OR 97214. I was born on March 14, 1996, and my Social Security number is 000-12-3456."},{"heading":"Status","body":"My filing status is single. The number of dependents that I claim is 0."},{"heading":"Extra","body":"Beyond what the law requires, withhold $25.00 from each paycheck."},{"heading":"Declaration","body":"These statements are true and complete, to the best of my knowledge. They hold until I sign a new certificate."}]}}},{"document":"payroll","signature":{"name":"Maya Okafor","signed_at":"2027-03-01T09:00:00.000252Z","wording":{"title":"Pay Authorization","sections":[{"heading":"Method","body":"I, Maya Okafor, ask Larkspur Coffee Roasters to pay my wages by direct deposit."},{"heading":"Account","body":"Pay them into my checking account at Cascade Credit Union, with routing number 123456780 and account number 00482913. Larkspur may reverse a deposit that it made by mistake."},{"heading":"First payday","body":"My first payday is January 20, 2027. Send each pay statement to maya@example.com."},{"heading":"Changes","body":"This holds until I replace it, at least five working days before a payday."}]}}}],"handed_in_at":"2027-03-01T09:00:00.000252Z"}}],["hr",{"delivery":{"copies":[{"document":"offer","signature":{"name":"Maya Okafor","signed_at":"2027-03-01T09:00:00.000252Z","wording":{"title":"Offer Acceptance","sections":[{"heading":"The job","body":"I, Maya Okafor, of 418 Alder Street, Portland, OR 97214, accept the position of Wholesale Account Manager at Larkspur Coffee Roasters, starting on January 11, 2027."},{"heading":"Where","body":"I will work at the roastery and from home, and report to Tomas Lindqvist."},{"heading":"Pay","body":"I will be paid $76,000 a year, before tax, on the 5th and the 20th of each month."},{"heading":"First review","body":"My manager and I will talk over how things are going by April 11, 2027, which is 90 days after I start."},{"heading":"Leaving","body":"Larkspur or I may end my employment at any time. We will each try to give two weeks' notice."}]}}},{"document":"emergency","signature":{"name":"Maya Okafor","signed_at":"2027-03-01T09:00:00.000252Z","wording":{"title":"Emergency Contact Form","sections":[{"heading":"About me","body":"I am Maya Okafor, born on March 14, 1996. I live at 418 Alder Street, Portland, OR 97214, and can be reached at (503) 555-0142 or maya@example.com."},{"heading":"Who to call","body":"If I am hurt or taken ill at work, please call Ada Okafor, my sister, at (971) 555-0177."},{"heading":"Consent","body":"Larkspur may tell that person where I am, and may give these details to emergency services. I will keep them up to date."}]}}},{"document":"secrets","signature":{"name":"Maya Okafor","signed_at":"2027-03-01T09:00:00.000252Z","wording":{"title":"Confidentiality Agreement","sections":[{"heading":"Trust","body":"As Larkspur's Wholesale Account Manager, I, Maya Okafor, will see things that aren't public, such as roast profiles, prices and customers' details."},{"heading":"My promise","body":"From January 11, 2027, I will use them only for my job. I will share them with nobody outside the company, even after I leave."},{"heading":"Inventions","body":"What I create for my job belongs to Larkspur. This earlier work of mine is excluded: none."},{"heading":"My rights","body":"Nothing here stops me from discussing my pay or working conditions, or from reporting wrongdoing."}]}}},{"document":"vehicle","signature":{"name":"Maya Okafor","signed_at":"2027-03-01T09:00:00.000252Z","wording":{"title":"Vehicle Use Agreement","sections":[{"heading":"Driver","body":"I, Maya Okafor, born on March 14, 1996, will drive a company van in my work as Wholesale Account Manager."},{"heading":"License","body":"I hold driver's license A123456, issued by Oregon and valid until March 14, 2032. Larkspur may check my driving record once a year."},{"heading":"On the road","body":"Dispatch can reach me at (503) 555-0142, and I will pull over before I answer. I will tell Tomas Lindqvist about any accident or ticket within a day."}]}}}],"handed_in_at":"2027-03-01T09:00:00.000252Z"}}],["manager",{"delivery":{"copies":[{"document":"safety","signature":{"name":"Maya Okafor","signed_at":"2027-03-01T09:00:00.000252Z","wording":{"title":"Roastery Safety Rules","sections":[{"heading":"Induction","body":"I, Maya Okafor, will work at the roastery and from home. Before I use any machine, Tomas Lindqvist will show me the exits, the gas shutoff and the first aid station."},{"heading":"On the floor","body":"I will wear hearing protection near the grinders, and the safety shoes that Larkspur provides in US size 8.5. I will never leave a hot roaster alone, or lift a full sack by myself."},{"heading":"If I'm hurt","body":"I will report any injury or near miss on the same day. The shift lead may call Ada Okafor at (971) 555-0177."}]}}},{"document":"remote","signature":{"name":"Maya Okafor","signed_at":"2027-03-01T09:00:00.000252Z","wording":{"title":"Remote Work Agreement","sections":[{"heading":"Arrangement","body":"I, Maya Okafor, will work at the roastery and from home, beginning on January 11, 2027."},{"heading":"Workspace","body":"My home workspace is the spare room at 418 Alder Street, Portland, OR 97214. I will keep it safe, and private enough for company calls."},{"heading":"Equipment","body":"Larkspur will lend me a laptop, a monitor and a headset, which I will return when I leave."},{"heading":"In touch","body":"On working days, Tomas Lindqvist can reach me at (503) 555-0142 from 10 a.m. to 3 p.m."}]}}}],"handed_in_at":"2027-03-01T09:00:00.000252Z"}}]]}
