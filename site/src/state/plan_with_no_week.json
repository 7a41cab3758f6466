{"agreed":{"blocks":[[1,{"owner":"asha","kind":"shift","span":{"from":7,"to":23}}],[2,{"owner":"asha","kind":"phones","span":{"from":10,"to":17}}],[3,{"owner":"asha","kind":"rest","span":{"from":17,"to":19}}],[4,{"owner":"ravi","kind":"shift","span":{"from":10,"to":26}}],[5,{"owner":"ravi","kind":"rest","span":{"from":18,"to":20}}],[6,{"owner":"ines","kind":"shift","span":{"from":16,"to":32}}],[7,{"owner":"ines","kind":"phones","span":{"from":17,"to":24}}],[8,{"owner":"ines","kind":"rest","span":{"from":24,"to":26}}],[9,{"owner":"tomas","kind":"shift","span":{"from":17,"to":33}}],[10,{"owner":"tomas","kind":"rest","span":{"from":25,"to":27}}],[11,{"owner":"marta","kind":"shift","span":{"from":20,"to":36}}],[12,{"owner":"marta","kind":"phones","span":{"from":24,"to":31}}],[13,{"owner":"marta","kind":"rest","span":{"from":31,"to":33}}],[14,{"owner":"noor","kind":"shift","span":{"from":26,"to":42}}],[15,{"owner":"noor","kind":"rest","span":{"from":34,"to":36}}],[16,{"owner":"leo","kind":"shift","span":{"from":30,"to":46}}],[17,{"owner":"leo","kind":"phones","span":{"from":31,"to":38}}],[18,{"owner":"leo","kind":"rest","span":{"from":38,"to":40}}],[19,{"owner":"asha","kind":"shift","span":{"from":55,"to":71}}],[20,{"owner":"asha","kind":"rest","span":{"from":63,"to":65}}],[21,{"owner":"ravi","kind":"shift","span":{"from":58,"to":74}}],[22,{"owner":"ravi","kind":"phones","span":{"from":58,"to":65}}],[23,{"owner":"ravi","kind":"rest","span":{"from":65,"to":67}}],[24,{"owner":"ines","kind":"shift","span":{"from":64,"to":80}}],[25,{"owner":"ines","kind":"rest","span":{"from":72,"to":74}}],[26,{"owner":"tomas","kind":"shift","span":{"from":65,"to":81}}],[27,{"owner":"tomas","kind":"phones","span":{"from":65,"to":72}}],[28,{"owner":"tomas","kind":"rest","span":{"from":72,"to":74}}],[29,{"owner":"marta","kind":"shift","span":{"from":68,"to":84}}],[30,{"owner":"marta","kind":"phones","span":{"from":72,"to":79}}],[31,{"owner":"marta","kind":"rest","span":{"from":79,"to":81}}],[32,{"owner":"noor","kind":"shift","span":{"from":74,"to":90}}],[33,{"owner":"noor","kind":"phones","span":{"from":79,"to":86}}],[34,{"owner":"noor","kind":"rest","span":{"from":86,"to":88}}],[35,{"owner":"leo","kind":"shift","span":{"from":78,"to":94}}],[36,{"owner":"leo","kind":"rest","span":{"from":86,"to":88}}],[37,{"owner":"asha","kind":"shift","span":{"from":103,"to":119}}],[38,{"owner":"asha","kind":"phones","span":{"from":106,"to":113}}],[39,{"owner":"asha","kind":"rest","span":{"from":113,"to":115}}],[40,{"owner":"ravi","kind":"shift","span":{"from":106,"to":122}}],[41,{"owner":"ravi","kind":"rest","span":{"from":114,"to":116}}],[42,{"owner":"ines","kind":"shift","span":{"from":112,"to":128}}],[43,{"owner":"ines","kind":"phones","span":{"from":113,"to":120}}],[44,{"owner":"ines","kind":"rest","span":{"from":120,"to":122}}],[45,{"owner":"tomas","kind":"shift","span":{"from":113,"to":129}}],[46,{"owner":"tomas","kind":"phones","span":{"from":120,"to":127}}],[47,{"owner":"tomas","kind":"rest","span":{"from":127,"to":129}}],[48,{"owner":"marta","kind":"shift","span":{"from":116,"to":132}}],[49,{"owner":"marta","kind":"rest","span":{"from":124,"to":126}}],[50,{"owner":"noor","kind":"shift","span":{"from":122,"to":138}}],[51,{"owner":"noor","kind":"rest","span":{"from":130,"to":132}}],[52,{"owner":"leo","kind":"shift","span":{"from":126,"to":142}}],[53,{"owner":"leo","kind":"phones","span":{"from":127,"to":134}}],[54,{"owner":"leo","kind":"rest","span":{"from":134,"to":136}}],[55,{"owner":"asha","kind":"shift","span":{"from":151,"to":167}}],[56,{"owner":"asha","kind":"rest","span":{"from":159,"to":161}}],[57,{"owner":"ravi","kind":"shift","span":{"from":154,"to":170}}],[58,{"owner":"ravi","kind":"phones","span":{"from":154,"to":161}}],[59,{"owner":"ravi","kind":"rest","span":{"from":161,"to":163}}],[60,{"owner":"ines","kind":"shift","span":{"from":160,"to":176}}],[61,{"owner":"ines","kind":"phones","span":{"from":161,"to":168}}],[62,{"owner":"ines","kind":"rest","span":{"from":168,"to":170}}],[63,{"owner":"tomas","kind":"shift","span":{"from":161,"to":177}}],[64,{"owner":"tomas","kind":"phones","span":{"from":168,"to":175}}],[65,{"owner":"tomas","kind":"rest","span":{"from":175,"to":177}}],[66,{"owner":"marta","kind":"shift","span":{"from":164,"to":180}}],[67,{"owner":"marta","kind":"rest","span":{"from":172,"to":174}}],[68,{"owner":"noor","kind":"shift","span":{"from":170,"to":186}}],[69,{"owner":"noor","kind":"phones","span":{"from":175,"to":182}}],[70,{"owner":"noor","kind":"rest","span":{"from":182,"to":184}}],[71,{"owner":"leo","kind":"shift","span":{"from":174,"to":190}}],[72,{"owner":"leo","kind":"rest","span":{"from":182,"to":184}}],[73,{"owner":"asha","kind":"shift","span":{"from":199,"to":215}}],[74,{"owner":"asha","kind":"rest","span":{"from":207,"to":209}}],[75,{"owner":"ravi","kind":"shift","span":{"from":202,"to":218}}],[76,{"owner":"ravi","kind":"phones","span":{"from":202,"to":209}}],[77,{"owner":"ravi","kind":"rest","span":{"from":209,"to":211}}],[78,{"owner":"ines","kind":"shift","span":{"from":208,"to":224}}],[79,{"owner":"ines","kind":"rest","span":{"from":216,"to":218}}],[80,{"owner":"tomas","kind":"shift","span":{"from":209,"to":225}}],[81,{"owner":"tomas","kind":"phones","span":{"from":209,"to":216}}],[82,{"owner":"tomas","kind":"rest","span":{"from":216,"to":218}}],[83,{"owner":"marta","kind":"shift","span":{"from":212,"to":228}}],[84,{"owner":"marta","kind":"phones","span":{"from":216,"to":223}}],[85,{"owner":"marta","kind":"rest","span":{"from":223,"to":225}}],[86,{"owner":"noor","kind":"shift","span":{"from":218,"to":234}}],[87,{"owner":"noor","kind":"rest","span":{"from":226,"to":228}}],[88,{"owner":"leo","kind":"shift","span":{"from":225,"to":238}}],[89,{"owner":"leo","kind":"phones","span":{"from":223,"to":230}}],[90,{"owner":"leo","kind":"rest","span":{"from":230,"to":232}}],[91,{"owner":"asha","kind":{"callback":["orchid","billing"]},"span":{"from":65,"to":67}}],[92,{"owner":"marta","kind":{"callback":["kranich","billing"]},"span":{"from":76,"to":78}}],[93,{"owner":"ines","kind":{"callback":["azulejo","devices"]},"span":{"from":125,"to":127}}],[94,{"owner":"ravi","kind":{"callback":["monsoon","network"]},"span":{"from":165,"to":167}}],[95,{"owner":"leo","kind":{"callback":["prairie","billing"]},"span":{"from":176,"to":178}}],[96,{"owner":"tomas","kind":{"callback":["maple","billing"]},"span":{"from":222,"to":224}}]],"tickets":[[401,{"title":"Scanner won't pair","skill":"devices","clock":{"customer":"orchid","starts":2,"allowance":32},"effort":10,"owner":"asha"}],[402,{"title":"Tax missing on invoices","skill":"billing","clock":{"customer":"monsoon","starts":105,"allowance":40},"effort":12,"owner":"asha"}],[403,{"title":"Depot VPN drops","skill":"network","clock":{"customer":"orchid","starts":2,"allowance":48},"effort":16,"owner":"ravi"}],[404,{"title":"Move the firewall","skill":"network","clock":{"customer":"kranich","starts":120,"allowance":32},"effort":8,"owner":"ravi"}],[405,{"title":"Key cards rejected","skill":"devices","clock":{"customer":"azulejo","starts":16,"allowance":40},"effort":12,"owner":"ines"}],[406,{"title":"Shop Wi-Fi is slow","skill":"network","clock":{"customer":"kranich","starts":72,"allowance":32},"effort":12,"owner":"ines"}],[407,{"title":"Charged twice","skill":"billing","clock":{"customer":"kranich","starts":16,"allowance":48},"effort":10,"owner":"tomas"}],[408,{"title":"Year-end statement","skill":"billing","clock":{"customer":"azulejo","starts":112,"allowance":64},"effort":8,"owner":"tomas"}],[409,{"title":"Mail is bouncing","skill":"network","clock":{"customer":"maple","starts":28,"allowance":40},"effort":10,"owner":"marta"}],[410,{"title":"Change of plan","skill":"billing","clock":{"customer":"prairie","starts":172,"allowance":48},"effort":6,"owner":"marta"}],[411,{"title":"Ward router swap","skill":"network","clock":{"customer":"harbor","starts":142,"allowance":48},"effort":10,"owner":"noor"}],[412,{"title":"Till printer jams","skill":"devices","clock":{"customer":"maple","starts":28,"allowance":32},"effort":14,"owner":"noor"}],[413,{"title":"Refund is stuck","skill":"billing","clock":{"customer":"prairie","starts":28,"allowance":32},"effort":12,"owner":"leo"}],[414,{"title":"Tablets won't update","skill":"devices","clock":{"customer":"maple","starts":124,"allowance":40},"effort":14,"owner":"leo"}]],"leave":[]},"trial":{"blocks":[[1,{"owner":"asha","kind":"shift","span":{"from":7,"to":23}}],[2,{"owner":"asha","kind":"phones","span":{"from":10,"to":17}}],[3,{"owner":"asha","kind":"rest","span":{"from":17,"to":19}}],[4,{"owner":"ravi","kind":"shift","span":{"from":10,"to":26}}],[5,{"owner":"ravi","kind":"rest","span":{"from":18,"to":20}}],[6,{"owner":"ines","kind":"shift","span":{"from":16,"to":32}}],[7,{"owner":"ines","kind":"phones","span":{"from":17,"to":24}}],[8,{"owner":"ines","kind":"rest","span":{"from":24,"to":26}}],[9,{"owner":"tomas","kind":"shift","span":{"from":17,"to":33}}],[10,{"owner":"tomas","kind":"rest","span":{"from":25,"to":27}}],[11,{"owner":"marta","kind":"shift","span":{"from":20,"to":36}}],[12,{"owner":"marta","kind":"phones","span":{"from":24,"to":31}}],[13,{"owner":"marta","kind":"rest","span":{"from":31,"to":33}}],[14,{"owner":"noor","kind":"shift","span":{"from":26,"to":42}}],[15,{"owner":"noor","kind":"rest","span":{"from":34,"to":36}}],[16,{"owner":"leo","kind":"shift","span":{"from":30,"to":46}}],[17,{"owner":"leo","kind":"phones","span":{"from":31,"to":38}}],[18,{"owner":"leo","kind":"rest","span":{"from":38,"to":40}}],[19,{"owner":"asha","kind":"shift","span":{"from":55,"to":71}}],[20,{"owner":"asha","kind":"rest","span":{"from":63,"to":65}}],[21,{"owner":"ravi","kind":"shift","span":{"from":58,"to":74}}],[22,{"owner":"ravi","kind":"phones","span":{"from":58,"to":65}}],[23,{"owner":"ravi","kind":"rest","span":{"from":65,"to":67}}],[24,{"owner":"ines","kind":"shift","span":{"from":64,"to":80}}],[25,{"owner":"ines","kind":"rest","span":{"from":72,"to":74}}],[26,{"owner":"tomas","kind":"shift","span":{"from":65,"to":81}}],[27,{"owner":"tomas","kind":"phones","span":{"from":65,"to":72}}],[28,{"owner":"tomas","kind":"rest","span":{"from":72,"to":74}}],[29,{"owner":"marta","kind":"shift","span":{"from":68,"to":84}}],[30,{"owner":"marta","kind":"phones","span":{"from":72,"to":79}}],[31,{"owner":"marta","kind":"rest","span":{"from":79,"to":81}}],[32,{"owner":"noor","kind":"shift","span":{"from":74,"to":90}}],[33,{"owner":"noor","kind":"phones","span":{"from":79,"to":86}}],[34,{"owner":"noor","kind":"rest","span":{"from":86,"to":88}}],[35,{"owner":"leo","kind":"shift","span":{"from":78,"to":94}}],[36,{"owner":"leo","kind":"rest","span":{"from":86,"to":88}}],[37,{"owner":"asha","kind":"shift","span":{"from":103,"to":119}}],[38,{"owner":"asha","kind":"phones","span":{"from":106,"to":113}}],[39,{"owner":"asha","kind":"rest","span":{"from":113,"to":115}}],[40,{"owner":"ravi","kind":"shift","span":{"from":106,"to":122}}],[41,{"owner":"ravi","kind":"rest","span":{"from":114,"to":116}}],[42,{"owner":"ines","kind":"shift","span":{"from":112,"to":128}}],[43,{"owner":"ines","kind":"phones","span":{"from":113,"to":120}}],[44,{"owner":"ines","kind":"rest","span":{"from":120,"to":122}}],[45,{"owner":"tomas","kind":"shift","span":{"from":113,"to":129}}],[46,{"owner":"tomas","kind":"phones","span":{"from":120,"to":127}}],[47,{"owner":"tomas","kind":"rest","span":{"from":127,"to":129}}],[48,{"owner":"marta","kind":"shift","span":{"from":116,"to":132}}],[49,{"owner":"marta","kind":"rest","span":{"from":124,"to":126}}],[50,{"owner":"noor","kind":"shift","span":{"from":122,"to":138}}],[51,{"owner":"noor","kind":"rest","span":{"from":130,"to":132}}],[52,{"owner":"leo","kind":"shift","span":{"from":126,"to":142}}],[53,{"owner":"leo","kind":"phones","span":{"from":127,"to":134}}],[54,{"owner":"leo","kind":"rest","span":{"from":134,"to":136}}],[55,{"owner":"asha","kind":"shift","span":{"from":151,"to":167}}],[56,{"owner":"asha","kind":"rest","span":{"from":159,"to":161}}],[57,{"owner":"ravi","kind":"shift","span":{"from":154,"to":170}}],[58,{"owner":"ravi","kind":"phones","span":{"from":154,"to":161}}],[59,{"owner":"ravi","kind":"rest","span":{"from":161,"to":163}}],[60,{"owner":"ines","kind":"shift","span":{"from":160,"to":176}}],[61,{"owner":"ines","kind":"phones","span":{"from":161,"to":168}}],[62,{"owner":"ines","kind":"rest","span":{"from":168,"to":170}}],[63,{"owner":"tomas","kind":"shift","span":{"from":161,"to":177}}],[64,{"owner":"tomas","kind":"phones","span":{"from":168,"to":175}}],[65,{"owner":"tomas","kind":"rest","span":{"from":175,"to":177}}],[66,{"owner":"marta","kind":"shift","span":{"from":164,"to":180}}],[67,{"owner":"marta","kind":"rest","span":{"from":172,"to":174}}],[68,{"owner":"noor","kind":"shift","span":{"from":170,"to":186}}],[69,{"owner":"noor","kind":"phones","span":{"from":175,"to":182}}],[70,{"owner":"noor","kind":"rest","span":{"from":182,"to":184}}],[71,{"owner":"leo","kind":"shift","span":{"from":174,"to":190}}],[72,{"owner":"leo","kind":"rest","span":{"from":182,"to":184}}],[73,{"owner":"asha","kind":"shift","span":{"from":199,"to":215}}],[74,{"owner":"asha","kind":"rest","span":{"from":207,"to":209}}],[75,{"owner":"ravi","kind":"shift","span":{"from":202,"to":218}}],[76,{"owner":"ravi","kind":"phones","span":{"from":202,"to":209}}],[77,{"owner":"ravi","kind":"rest","span":{"from":209,"to":211}}],[78,{"owner":"ines","kind":"shift","span":{"from":208,"to":224}}],[79,{"owner":"ines","kind":"rest","span":{"from":216,"to":218}}],[80,{"owner":"tomas","kind":"shift","span":{"from":209,"to":225}}],[81,{"owner":"tomas","kind":"phones","span":{"from":209,"to":216}}],[82,{"owner":"tomas","kind":"rest","span":{"from":216,"to":218}}],[83,{"owner":"marta","kind":"shift","span":{"from":212,"to":228}}],[84,{"owner":"marta","kind":"phones","span":{"from":216,"to":223}}],[85,{"owner":"marta","kind":"rest","span":{"from":223,"to":225}}],[86,{"owner":"noor","kind":"shift","span":{"from":218,"to":234}}],[87,{"owner":"noor","kind":"rest","span":{"from":226,"to":228}}],[88,{"owner":"leo","kind":"shift","span":{"from":225,"to":238}}],[89,{"owner":"leo","kind":"phones","span":{"from":223,"to":230}}],[90,{"owner":"leo","kind":"rest","span":{"from":230,"to":232}}],[91,{"owner":"asha","kind":{"callback":["orchid","billing"]},"span":{"from":65,"to":67}}],[92,{"owner":"marta","kind":{"callback":["kranich","billing"]},"span":{"from":76,"to":78}}],[93,{"owner":"ines","kind":{"callback":["azulejo","devices"]},"span":{"from":125,"to":127}}],[94,{"owner":"ravi","kind":{"callback":["monsoon","network"]},"span":{"from":165,"to":167}}],[95,{"owner":"leo","kind":{"callback":["prairie","billing"]},"span":{"from":176,"to":178}}],[96,{"owner":"tomas","kind":{"callback":["maple","billing"]},"span":{"from":222,"to":224}}]],"tickets":[[401,{"title":"Scanner won't pair","skill":"devices","clock":{"customer":"orchid","starts":2,"allowance":32},"effort":10,"owner":"asha"}],[402,{"title":"Tax missing on invoices","skill":"billing","clock":{"customer":"monsoon","starts":105,"allowance":40},"effort":12,"owner":"asha"}],[403,{"title":"Depot VPN drops","skill":"network","clock":{"customer":"orchid","starts":2,"allowance":48},"effort":16,"owner":"ravi"}],[404,{"title":"Move the firewall","skill":"network","clock":{"customer":"kranich","starts":120,"allowance":32},"effort":8,"owner":"ravi"}],[405,{"title":"Key cards rejected","skill":"devices","clock":{"customer":"azulejo","starts":16,"allowance":40},"effort":12,"owner":"ines"}],[406,{"title":"Shop Wi-Fi is slow","skill":"network","clock":{"customer":"kranich","starts":72,"allowance":32},"effort":12,"owner":"ines"}],[407,{"title":"Charged twice","skill":"billing","clock":{"customer":"kranich","starts":16,"allowance":48},"effort":10,"owner":"tomas"}],[408,{"title":"Year-end statement","skill":"billing","clock":{"customer":"azulejo","starts":112,"allowance":64},"effort":8,"owner":"tomas"}],[409,{"title":"Mail is bouncing","skill":"network","clock":{"customer":"maple","starts":28,"allowance":40},"effort":10,"owner":"marta"}],[410,{"title":"Change of plan","skill":"billing","clock":{"customer":"prairie","starts":172,"allowance":48},"effort":6,"owner":"marta"}],[411,{"title":"Ward router swap","skill":"network","clock":{"customer":"harbor","starts":142,"allowance":48},"effort":10,"owner":"noor"}],[412,{"title":"Till printer jams","skill":"devices","clock":{"customer":"maple","starts":28,"allowance":32},"effort":14,"owner":"noor"}],[413,{"title":"Refund is stuck","skill":"billing","clock":{"customer":"prairie","starts":28,"allowance":32},"effort":12,"owner":"leo"}],[414,{"title":"Tablets won't update","skill":"devices","clock":{"customer":"maple","starts":124,"allowance":40},"effort":14,"owner":"leo"}]],"leave":[{"agent":"ines","day":2}]}}
