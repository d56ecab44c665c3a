{"time":"2027-01-08T09:00:00.000Z","device":"ana","event":"launch","process":1907,"via":"icon","release":"4.1"}
{"time":"2027-01-08T09:00:00.400Z","device":"ana","event":"open","screen":"home"}
{"time":"2027-01-08T09:00:06.400Z","device":"ana","event":"open","screen":"claim_form","task":"c9","filled":0}
{"time":"2027-01-08T09:00:46.400Z","device":"ana","event":"fields","screen":"claim_form","filled":6}
{"time":"2027-01-08T09:01:06.400Z","device":"ana","event":"background"}
{"time":"2027-01-08T09:02:36.400Z","device":"ana","event":"launch","process":1914,"via":"recents","release":"4.1"}
{"time":"2027-01-08T09:02:36.800Z","device":"ana","event":"open","screen":"claim_form","task":"c9","filled":0}
{"time":"2027-01-08T09:03:16.800Z","device":"ana","event":"fields","screen":"claim_form","filled":6}
{"time":"2027-01-08T09:03:36.800Z","device":"ana","event":"background"}
{"time":"2027-01-08T09:05:06.800Z","device":"ana","event":"launch","process":1921,"via":"recents","release":"4.1"}
{"time":"2027-01-08T09:05:07.200Z","device":"ana","event":"open","screen":"claim_form","task":"c9","filled":6}
{"time":"2027-01-08T09:05:27.200Z","device":"ana","event":"background"}
{"time":"2027-01-08T09:06:57.200Z","device":"ana","event":"launch","process":1928,"via":"recents","release":"4.1"}
{"time":"2027-01-08T09:06:57.600Z","device":"ana","event":"open","screen":"claim_form","task":"c9","filled":0}
{"time":"2027-01-08T09:07:37.600Z","device":"ana","event":"fields","screen":"claim_form","filled":6}
{"time":"2027-01-08T09:07:57.600Z","device":"ana","event":"background"}
{"time":"2027-01-08T09:09:27.600Z","device":"ana","event":"launch","process":1935,"via":"recents","release":"4.1"}
{"time":"2027-01-08T09:09:28.000Z","device":"ana","event":"open","screen":"claim_form","task":"c9","filled":6}
{"time":"2027-01-08T09:09:48.000Z","device":"ana","event":"background"}
{"time":"2027-01-08T09:11:18.000Z","device":"ana","event":"launch","process":1942,"via":"recents","release":"4.2"}
{"time":"2027-01-08T09:11:18.400Z","device":"ana","event":"open","screen":"claim_form","task":"c9","filled":6}
{"time":"2027-01-08T09:11:38.400Z","device":"ana","event":"background"}
{"time":"2027-01-08T09:13:08.400Z","device":"ana","event":"launch","process":1949,"via":"recents","release":"4.2"}
{"time":"2027-01-08T09:13:08.800Z","device":"ana","event":"open","screen":"claim_form","task":"c9","filled":6}
{"time":"2027-01-08T09:13:28.800Z","device":"ana","event":"background"}
{"time":"2027-01-08T09:14:58.800Z","device":"ana","event":"launch","process":1956,"via":"recents","release":"4.2"}
{"time":"2027-01-08T09:14:59.200Z","device":"ana","event":"open","screen":"claim_form","task":"c9","filled":6}
{"time":"2027-01-08T09:15:19.200Z","device":"ana","event":"background"}
{"time":"2027-01-08T09:16:49.200Z","device":"ana","event":"launch","process":1963,"via":"recents","release":"4.2"}
{"time":"2027-01-08T09:16:49.600Z","device":"ana","event":"open","screen":"claim_form","task":"c9","filled":6}
{"time":"2027-01-08T09:17:09.600Z","device":"ana","event":"submit","screen":"claim_form"}
{"time":"2027-01-08T10:00:00.000Z","device":"ben","event":"launch","process":2007,"via":"icon","release":"4.1"}
{"time":"2027-01-08T10:00:00.400Z","device":"ben","event":"open","screen":"home"}
{"time":"2027-01-08T10:00:06.400Z","device":"ben","event":"open","screen":"claim_form","task":"c10","filled":0}
{"time":"2027-01-08T10:00:46.400Z","device":"ben","event":"fields","screen":"claim_form","filled":6}
{"time":"2027-01-08T10:01:06.400Z","device":"ben","event":"background"}
{"time":"2027-01-08T10:02:36.400Z","device":"ben","event":"launch","process":2014,"via":"recents","release":"4.1"}
{"time":"2027-01-08T10:02:36.800Z","device":"ben","event":"open","screen":"claim_form","task":"c10","filled":6}
{"time":"2027-01-08T10:02:56.800Z","device":"ben","event":"background"}
{"time":"2027-01-08T10:04:26.800Z","device":"ben","event":"launch","process":2021,"via":"recents","release":"4.1"}
{"time":"2027-01-08T10:04:27.200Z","device":"ben","event":"open","screen":"claim_form","task":"c10","filled":0}
{"time":"2027-01-08T10:05:07.200Z","device":"ben","event":"fields","screen":"claim_form","filled":6}
{"time":"2027-01-08T10:05:27.200Z","device":"ben","event":"background"}
{"time":"2027-01-08T10:06:57.200Z","device":"ben","event":"launch","process":2028,"via":"recents","release":"4.1"}
{"time":"2027-01-08T10:06:57.600Z","device":"ben","event":"open","screen":"home"}
{"time":"2027-01-08T10:07:05.600Z","device":"ben","event":"open","screen":"claim_form","task":"c10","filled":6}
{"time":"2027-01-08T10:07:25.600Z","device":"ben","event":"background"}
{"time":"2027-01-08T10:08:55.600Z","device":"ben","event":"launch","process":2035,"via":"recents","release":"4.1"}
{"time":"2027-01-08T10:08:56.000Z","device":"ben","event":"open","screen":"claim_form","task":"c10","filled":6}
{"time":"2027-01-08T10:09:16.000Z","device":"ben","event":"submit","screen":"claim_form"}
{"time":"2027-01-08T11:00:00.000Z","device":"cy","event":"launch","process":2107,"via":"icon","release":"4.1"}
{"time":"2027-01-08T11:00:00.400Z","device":"cy","event":"open","screen":"home"}
{"time":"2027-01-08T11:00:06.400Z","device":"cy","event":"open","screen":"claim_form","task":"c11","filled":0}
{"time":"2027-01-08T11:00:46.400Z","device":"cy","event":"fields","screen":"claim_form","filled":6}
{"time":"2027-01-08T11:01:06.400Z","device":"cy","event":"background"}
{"time":"2027-01-08T11:02:36.400Z","device":"cy","event":"launch","process":2114,"via":"recents","release":"4.1"}
{"time":"2027-01-08T11:02:36.800Z","device":"cy","event":"open","screen":"claim_form","task":"c11","filled":0}
{"time":"2027-01-08T11:03:16.800Z","device":"cy","event":"fields","screen":"claim_form","filled":6}
{"time":"2027-01-08T11:03:36.800Z","device":"cy","event":"background"}
{"time":"2027-01-08T11:05:06.800Z","device":"cy","event":"launch","process":2121,"via":"recents","release":"4.1"}
{"time":"2027-01-08T11:05:07.200Z","device":"cy","event":"open","screen":"claim_form","task":"c11","filled":6}
{"time":"2027-01-08T11:05:27.200Z","device":"cy","event":"background"}
{"time":"2027-01-08T11:06:57.200Z","device":"cy","event":"launch","process":2128,"via":"recents","release":"4.1"}
{"time":"2027-01-08T11:06:57.600Z","device":"cy","event":"open","screen":"claim_form","task":"c11","filled":0}
{"time":"2027-01-08T11:07:37.600Z","device":"cy","event":"fields","screen":"claim_form","filled":6}
{"time":"2027-01-08T11:07:57.600Z","device":"cy","event":"submit","screen":"claim_form"}
{"time":"2027-01-08T12:00:00.000Z","device":"dee","event":"launch","process":2207,"via":"icon","release":"4.2"}
{"time":"2027-01-08T12:00:00.400Z","device":"dee","event":"open","screen":"home"}
{"time":"2027-01-08T12:00:06.400Z","device":"dee","event":"open","screen":"claim_form","task":"c12","filled":0}
{"time":"2027-01-08T12:00:46.400Z","device":"dee","event":"fields","screen":"claim_form","filled":6}
{"time":"2027-01-08T12:01:06.400Z","device":"dee","event":"background"}
{"time":"2027-01-08T12:02:36.400Z","device":"dee","event":"launch","process":2214,"via":"recents","release":"4.2"}
{"time":"2027-01-08T12:02:36.800Z","device":"dee","event":"open","screen":"claim_form","task":"c12","filled":6}
{"time":"2027-01-08T12:02:56.800Z","device":"dee","event":"background"}
{"time":"2027-01-08T12:04:26.800Z","device":"dee","event":"launch","process":2221,"via":"recents","release":"4.2"}
{"time":"2027-01-08T12:04:27.200Z","device":"dee","event":"open","screen":"claim_form","task":"c12","filled":6}
{"time":"2027-01-08T12:04:47.200Z","device":"dee","event":"background"}
{"time":"2027-01-08T12:06:17.200Z","device":"dee","event":"launch","process":2228,"via":"recents","release":"4.2"}
{"time":"2027-01-08T12:06:17.600Z","device":"dee","event":"open","screen":"home"}
{"time":"2027-01-08T12:06:25.600Z","device":"dee","event":"open","screen":"claim_form","task":"c12","filled":6}
{"time":"2027-01-08T12:06:45.600Z","device":"dee","event":"background"}
{"time":"2027-01-08T12:08:15.600Z","device":"dee","event":"launch","process":2235,"via":"recents","release":"4.2"}
{"time":"2027-01-08T12:08:16.000Z","device":"dee","event":"open","screen":"claim_form","task":"c12","filled":6}
{"time":"2027-01-08T12:08:36.000Z","device":"dee","event":"submit","screen":"claim_form"}
{"time":"2027-01-08T13:00:00.000Z","device":"eli","event":"launch","process":2307,"via":"icon","release":"4.2"}
{"time":"2027-01-08T13:00:00.400Z","device":"eli","event":"open","screen":"home"}
{"time":"2027-01-08T13:00:06.400Z","device":"eli","event":"open","screen":"claim_form","task":"c13","filled":0}
{"time":"2027-01-08T13:00:46.400Z","device":"eli","event":"fields","screen":"claim_form","filled":6}
{"time":"2027-01-08T13:01:06.400Z","device":"eli","event":"background"}
{"time":"2027-01-08T13:02:36.400Z","device":"eli","event":"launch","process":2314,"via":"recents","release":"4.2"}
{"time":"2027-01-08T13:02:36.800Z","device":"eli","event":"open","screen":"claim_form","task":"c13","filled":6}
{"time":"2027-01-08T13:02:56.800Z","device":"eli","event":"background"}
{"time":"2027-01-08T13:04:26.800Z","device":"eli","event":"launch","process":2321,"via":"recents","release":"4.2"}
{"time":"2027-01-08T13:04:27.200Z","device":"eli","event":"open","screen":"claim_form","task":"c13","filled":6}
{"time":"2027-01-08T13:04:47.200Z","device":"eli","event":"background"}
{"time":"2027-01-08T13:06:17.200Z","device":"eli","event":"launch","process":2328,"via":"recents","release":"4.2"}
{"time":"2027-01-08T13:06:17.600Z","device":"eli","event":"open","screen":"claim_form","task":"c13","filled":6}
{"time":"2027-01-08T13:06:37.600Z","device":"eli","event":"background"}
{"time":"2027-01-08T13:08:07.600Z","device":"eli","event":"launch","process":2335,"via":"recents","release":"4.2"}
{"time":"2027-01-08T13:08:08.000Z","device":"eli","event":"open","screen":"claim_form","task":"c13","filled":6}
{"time":"2027-01-08T13:08:28.000Z","device":"eli","event":"submit","screen":"claim_form"}
