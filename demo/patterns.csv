name,shape,check
Product code,# ###### ######,gs1
Carton code,# ## ##### ##### #,gs1
Depot number,DP-######-#,luhn
Shelf code,SH-@##-##-#,mod11
