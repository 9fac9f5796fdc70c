I I I I you you you you we we he she they it it me us them him her
the the the the a a a my your our this that that some any every no
and and but or so if because when before after until while
to to to of of in in on at for with about from without over under
is is was are were have had do did can could will would should must
I'm you're we're it's that's don't didn't can't won't isn't let's
know think want need said told tell ask remember forget believe promise
go come leave stay wait run stop look listen find found bring take keep
see saw hear heard try call open close understand happened changed
what where who why how not never always just really maybe still already
here there now then again tonight tomorrow yesterday home away back
time night morning door window car train money letter key phone road
house river station kitchen doctor brother mother friend captain stranger
something nothing everything anyone nobody truth trouble question secret
good right wrong late sorry ready quiet careful strange cold little last
yes okay please well enough together somewhere important impossible
