# Central depot, on 1 March 2027. Times are in UTC, and gaps are in minutes.
period 2027-03-01T00:00Z 2027-03-02T00:00Z

handover t101 north  # we take the train over from North
handover t202 north  # we hand it back
handover t303 east

# Ana takes t101 over, has a break, and brings t202 back to the border.
crew ana on break-start break-end off
window ana.on 2027-03-01T06:00Z *  # her rest ends at 06:00
gap ana.on t101 45 90              # travel to the border
gap t101 ana.break-start 120 150
gap ana.break-start ana.break-end 30 *
gap ana.break-end t202 120 150
gap t202 ana.off 45 *
gap ana.on ana.off * 480           # the longest shift

# Bo relieves Ana, and takes t303 to East.
crew bo on off
window bo.off * 2027-03-01T20:00Z
gap ana.off bo.on 0 30
gap bo.on t303 60 120
gap t303 bo.off 60 *
end
