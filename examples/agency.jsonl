{"time":"2027-01-08T09:00:06.000Z","device":"ana","event":"launch","process":4121,"via":"icon"}
{"time":"2027-01-08T09:00:06.400Z","device":"ana","event":"open","screen":"home"}
{"time":"2027-01-08T09:00:12.400Z","device":"ana","event":"open","screen":"claim_form","task":"c17","filled":0}
{"time":"2027-01-08T09:00:52.400Z","device":"ana","event":"fields","screen":"claim_form","filled":3}
{"time":"2027-01-08T09:00:58.400Z","device":"ana","event":"rotate"}
{"time":"2027-01-08T09:00:58.480Z","device":"ana","event":"open","screen":"claim_form","task":"c17","filled":3}
{"time":"2027-01-08T09:01:28.480Z","device":"ana","event":"fields","screen":"claim_form","filled":6}
{"time":"2027-01-08T09:01:34.480Z","device":"ana","event":"open","screen":"enter_code","task":"code","filled":0}
{"time":"2027-01-08T09:01:40.480Z","device":"ana","event":"background"}
{"time":"2027-01-08T09:02:28.480Z","device":"ana","event":"launch","process":4388,"via":"recents"}
{"time":"2027-01-08T09:02:29.180Z","device":"ana","event":"open","screen":"enter_code","task":"code","filled":0}
{"time":"2027-01-08T09:02:34.900Z","device":"ana","event":"submit","screen":"enter_code"}
{"time":"2027-01-08T09:02:35.180Z","device":"ana","event":"close","screen":"enter_code"}
{"time":"2027-01-08T09:02:35.210Z","device":"ana","event":"open","screen":"claim_form","task":"c17","filled":0}
{"time":"2027-01-08T10:15:06.000Z","device":"ben","event":"launch","process":902,"via":"icon"}
{"time":"2027-01-08T10:15:06.400Z","device":"ben","event":"open","screen":"home"}
{"time":"2027-01-08T10:15:12.400Z","device":"ben","event":"open","screen":"profile"}
{"time":"2027-01-08T10:15:18.400Z","device":"ben","event":"open","screen":"change_address","filled":0}
{"time":"2027-01-08T10:15:43.400Z","device":"ben","event":"fields","screen":"change_address","filled":4}
{"time":"2027-01-08T10:15:49.400Z","device":"ben","event":"background"}
{"time":"2027-01-08T10:15:49.420Z","device":"ben","event":"save","screen":"change_address","filled":4}
{"time":"2027-01-08T10:17:59.420Z","device":"ben","event":"launch","process":977,"via":"icon"}
{"time":"2027-01-08T10:18:00.020Z","device":"ben","event":"open","screen":"home"}
{"time":"2027-01-08T11:30:06.000Z","device":"cho","event":"launch","process":7710,"via":"icon"}
{"time":"2027-01-08T11:30:06.400Z","device":"cho","event":"open","screen":"home"}
{"time":"2027-01-08T11:30:12.400Z","device":"cho","event":"open","screen":"claim_form","task":"c18","filled":0}
{"time":"2027-01-08T11:31:12.400Z","device":"cho","event":"fields","screen":"claim_form","filled":7}
{"time":"2027-01-08T11:31:18.400Z","device":"cho","event":"submit","screen":"claim_form"}
{"time":"2027-01-08T11:31:24.400Z","device":"cho","event":"background"}
{"time":"2027-01-08T11:46:24.400Z","device":"cho","event":"launch","process":7954,"via":"icon"}
{"time":"2027-01-08T11:46:24.900Z","device":"cho","event":"open","screen":"home"}
{"time":"2027-01-08T12:45:06.000Z","device":"dev","event":"launch","process":315,"via":"icon"}
{"time":"2027-01-08T12:45:06.400Z","device":"dev","event":"open","screen":"home"}
{"time":"2027-01-08T12:45:12.400Z","device":"dev","event":"open","screen":"claim_form","task":"c19","filled":0}
{"time":"2027-01-08T12:45:18.400Z","device":"dev","event":"fields","screen":"claim_form","filled":2}
{"time":"2027-01-08T12:45:24.400Z","device":"dev","event":"background"}
{"time":"2027-01-08T12:50:24.400Z","device":"dev","event":"launch","process":340,"via":"link","screen":"inbox"}
{"time":"2027-01-08T12:50:24.900Z","device":"dev","event":"open","screen":"inbox"}
