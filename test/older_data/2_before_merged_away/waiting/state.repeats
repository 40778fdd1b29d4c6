^ŽE02XÐùQ½	ˆÂ$Mw¨<q{äÍOþÍã‚Æ€C±ð